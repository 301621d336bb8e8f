fn picture(view: View) -> Text {
  town = Town(1)
  map = draw(town, view, Marks { walker: town.start, destination: town.streets.destination })
  map.lines().map(line => line.strip_prefix("MAP ") else panic("each line is marked")).join("\n")
}

test "the original map" {
  expect picture(View {}) == """
      A B C D E F G H I
    1 . . . * . . . . .
    2 . p # # # m . c .
    3 . . . . . . . . .
    4 . # . # . # # # .
    5 . # . # . . . . .
    6 . b . # . # # # .
    7 . . . . . > . # .
    8 . # . # . # . # #
    9 . # . . . . . . .
    """
}

test "a copy that's mirrored and then turned keeps its letters and numbers where they were" {
  expect picture(View { turns: 1, is_mirrored: true }) == """
      A B C D E F G H I
    1 . # . . . . . . .
    2 . # # # . # . c .
    3 . . . # . # . . .
    4 . # ^ # . # . m .
    5 . . . . . . . # .
    6 . # . # # # . # *
    7 . . . . . . . # .
    8 # # . b # # . p .
    9 . . . . . . . . .
    """
}

test "no two views of a town look the same" (seed: u64, first: View, second: View) {
  town = Town(seed)
  marks = Marks { walker: town.start, destination: none }
  expect (draw(town, first, marks) == draw(town, second, marks)) == (first == second)
}
