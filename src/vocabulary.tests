const quarter_turn = View { turns: 1 }
const mirror = View { is_mirrored: true }

fn seen(phrase: Str, view: View) -> Text? { (try parse(phrase)).seen_in(view).written_like(phrase) }

test "a compass word keeps its ending and its capitals" {
  expect seen("north", quarter_turn) == "east"
  expect seen("Westwards", quarter_turn) == "Northwards"
  expect seen("EASTERNMOST", mirror) == "WESTERNMOST"
}

test "a diagonal still begins with north or south" {
  expect seen("northeast", quarter_turn) == "southeast"
  expect seen("South-western", quarter_turn) == "North-western"
  expect seen("north-east", mirror) == "north-west"
}

test "two steps keep their order, and are never spelled as a diagonal" {
  expect seen("East-north", mirror) == "West-north"
  expect seen("WEST-SOUTHWARDS", quarter_turn) == "NORTH-THEN-WESTWARDS"
}

test "only a mirror swaps left and right" {
  expect seen("left", quarter_turn) == "left"
  expect seen("Lefts", mirror) == "Rights"
}

test "grid references" {
  expect seen("B1", quarter_turn) == "I2"
  expect seen("b1", mirror) == "h1"
  expect seen("row 1", quarter_turn) == "column I"
  expect seen("Column b", quarter_turn) == "Row 2"
}

test "a square stays in its row and its column" (square: Square, view: View) {
  shown = view.square(square)
  lines = [Term.row(square.row).seen_in(view), Term.column(square.column).seen_in(view)]
  expect lines.has(:row(shown.row)) and lines.has(:column(shown.column))
}

test "words that only resemble directions" {
  expect parse(each("", "Easter", "least", "leftover", "rightly", "Southampton", "N")) is none
  expect parse(each("northsouth", "eastnorth", "north-", "J1", "A10", "row", "row 0")) is none
}

// ## Every word that README.md lists
// The words are written out here again, so that one can't be dropped from the code unnoticed.

const clockwise: List<Text> = ["north", "east", "south", "west"]
const listed_compass_endings = "ern erly ward wards bound most ernmost"
const listed_side_endings = "s ward wards hand most"

fn with_no_ending(listed: Str) -> List<Text> { [""] + listed.words().map(word => "{word}") }

fn expect_in_each_case(phrase: Str, view: View, expected: Str) {
  expect seen(phrase, view) == expected
  expect seen(phrase.upper_ascii(), view) == expected.upper_ascii()
  expect seen(phrase[..1].upper_ascii() + phrase[1..], view)
    == expected[..1].upper_ascii() + expected[1..]
}

test "every compass word turns, with every ending" {
  for ending in with_no_ending(listed_compass_endings) {
    for i, word in clockwise {
      expect_in_each_case(word + ending, quarter_turn, clockwise[(i + 1) % 4] + ending)
    }
  }
}

test "every diagonal turns, with every ending, and with a hyphen or none" {
  joint = each("", "-")
  diagonals = ["north-east", "south-east", "south-west", "north-west"].map(
    diagonal => diagonal.replace("-", joint)
  )
  for ending in with_no_ending(listed_compass_endings) {
    for i, word in diagonals {
      expect_in_each_case(word + ending, quarter_turn, diagonals[(i + 1) % 4] + ending)
    }
  }
}

test "left and right swap, with every ending" {
  for ending in with_no_ending(listed_side_endings) {
    expect_in_each_case("left{ending}", mirror, "right{ending}")
    expect_in_each_case("right{ending}", mirror, "left{ending}")
  }
}

test "every square, row and column turns" {
  letters = "ABCDEFGHI"
  for y in 0..9 {
    expect_in_each_case("row {y + 1}", quarter_turn, "column {Char(letters[8 - y])}")
    expect_in_each_case("column {Char(letters[y])}", quarter_turn, "row {y + 1}")
    for x in 0..9 {
      (square, turned) = ("{Char(letters[x])}{y + 1}", "{Char(letters[8 - y])}{x + 1}")
      expect_in_each_case(square.lower_ascii(), quarter_turn, turned.lower_ascii())
    }
  }
}

test "no other ending makes a direction" {
  for ending in "s hand er ers erner ly erns bounds n ish y".words() {
    for word in clockwise + ["northeast", "south-west"] { expect parse(word + ending) is none }
  }

  for ending in "ern erly bound ernmost ly ed ist ful y hands".words() {
    for word in ["left", "right"] { expect parse(word + ending) is none }
  }
}
