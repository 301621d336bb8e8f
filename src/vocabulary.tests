const quarter_turn = View { turns: 1 }
const mirror = View { is_mirrored: true }

fn seen(phrase: Str, view: View) -> Text? { (try parse(phrase)).seen_in(view).written_like(phrase) }

test "a compass word keeps its ending and its capitals" {
  expect seen("north", quarter_turn) == "east"
  expect seen("Westwards", quarter_turn) == "Northwards"
  expect seen("EASTERNMOST", mirror) == "WESTERNMOST"
}

test "a diagonal still begins with north or south" {
  expect seen("northeast", quarter_turn) == "southeast"
  expect seen("South-western", quarter_turn) == "North-western"
  expect seen("north-east", mirror) == "north-west"
}

test "only a mirror swaps left and right" {
  expect seen("left", quarter_turn) == "left"
  expect seen("Lefts", mirror) == "Rights"
}

test "grid references" {
  expect seen("B1", quarter_turn) == "I2"
  expect seen("b1", mirror) == "h1"
  expect seen("row 1", quarter_turn) == "column I"
  expect seen("Column b", quarter_turn) == "Row 2"
}

test "a square stays in its row and its column" (square: Square, view: View) {
  shown = view.square(square)
  lines = [Term.row(square.row).seen_in(view), Term.column(square.column).seen_in(view)]
  expect lines.has(:row(shown.row)) and lines.has(:column(shown.column))
}

test "words that only resemble directions" {
  expect parse(each("", "Easter", "least", "leftover", "rightly", "Southampton", "N")) is none
  expect parse(each("northsouth", "east-north", "north-", "J1", "A10", "row", "row 0")) is none
}
