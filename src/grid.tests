const c4 = Square { column: 2, row: 3 }

expect parse_square("C4") == c4 and parse_square("c4") == c4

test "a square's name reads back" (square: Square) { expect parse_square(square.name()) == square }

test "a name that's off the grid isn't a square" {
  expect parse_square(each("", "A", "A0", "A10", "J1", "@1", "1A", "é")) is none
}

test "left and right are the walker's own" {
  pose = Pose { square: c4, facing: :south }
  expect pose.heading_of(:turn(:left)) == :east
  expect pose.heading_of(:turn(:right)) == :west
  expect pose.heading_of(:forward) == :south
  expect pose.heading_of(:back) == :north
}

test "a walker can step only onto a neighbor" {
  target = Square { column: each(0..width), row: each(0..width) }
  heading = each(Heading.all)
  pose = Pose { square: c4, facing: :south }
  expect (pose.heading_of(:onto(target)) == heading) == (c4.neighbor(heading) == target)
}
