fn square(name: Str) -> Square { grid.parse_square(name) else panic("that's a square") }

// A ring of streets around B2, and one at E5 that nothing leads to.
fn ring() -> Streets {
  Streets(square("A1"), "A1 B1 C1 A2 C2 A3 B3 C3 E5".words().map(name => square(name)))
}

test "distances go around buildings" {
  expect ring().distance(square("A1")) == 0
  expect ring().distance(square("C2")) == 3
  expect ring().distance(square("C3")) == 4
  expect ring().distance(square("B2")) is none
}

test "a street that's cut off from the destination is built over" {
  expect not ring().has(square("E5"))
}

test "a step turns the walker, and can't enter a building or leave the grid" {
  pose = Pose { square: square("B1"), facing: :south }
  expect ring().step(pose, :turn(:left)) == Pose { square: square("C1"), facing: :east }
  expect ring().step(pose, :forward) is none
  expect ring().step(pose, :back) is none
  expect ring().step(pose, :onto(square("C3"))) is none
}
