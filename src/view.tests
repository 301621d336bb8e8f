const b1 = Square { column: 1, row: 0 }

test "a quarter turn takes the top edge to the right, and keeps left and right" {
  view = View { turns: 1 }
  expect view.square(b1).name() == "I2"
  expect view.heading(:north) == :east
  expect view.side(:left) == :left
}

test "a mirror swaps east with west, and left with right" {
  view = View { is_mirrored: true }
  expect view.square(b1).name() == "H1"
  expect view.heading(:north) == :north and view.heading(:east) == :west
  expect view.side(:left) == :right
}
