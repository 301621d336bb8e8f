// The direction vocabulary: which phrases are directions, and how each is written in another view.
import ./grid { Coordinate, Heading, Move, Side, Square }
import ./view { View }

// A trial can leave any of these kinds of direction untranslated.
pub type Kind = compass | sides | grid

const compass_endings: List<Text> = ["", "ern", "erly", "ward", "wards", "bound", "most", "ernmost"]
const side_endings: List<Text> = ["", "s", "ward", "wards", "hand", "most"]

// An `ending` is the "wards" of "northwards", and a `joint` is the hyphen of "north-east", if any.
pub type Term =
  | heading(heading: Heading, ending: Text)
  | diagonal(vertical: Heading, joint: Text, horizontal: Heading, ending: Text)
  | side(side: Side, ending: Text)
  | square(Square)
  | row(Coordinate)
  | column(Coordinate)

pub fn Term.kind(self) -> Kind {
  match self {
    :heading(_, _) | :diagonal(_, _, _, _) => :compass
    :side(_, _) => :sides
    :square(_) | :row(_) | :column(_) => :grid
  }
}

// Returns none for a term that can't be walked, such as a diagonal or a whole row.
pub fn Term.as_move(self) -> Move? {
  match self {
    :heading(heading, _) => :toward(heading)
    :side(side, _) => :turn(side)
    :square(square) => :onto(square)
    :diagonal(_, _, _, _) | :row(_) | :column(_) => none
  }
}

// Returns none unless the whole phrase is one direction, in any mix of upper and lower case.
pub fn parse(phrase: Str) -> Term? {
  lower = phrase.lower_ascii()
  parse_compass(lower) else parse_side(lower) else parse_reference(lower)
}

fn parse_compass(phrase: Str) -> Term? {
  (first, rest) = try cut_heading(phrase)
  if compass_endings.has(rest) { return :heading(first, rest) }

  joint = if rest.starts_with("-") { "-" } else { "" }
  (second, ending) = try cut_heading(rest.trim_prefix(joint))
  is_diagonal = first.is_vertical() and not second.is_vertical() and compass_endings.has(ending)
  if is_diagonal { :diagonal(first, joint, second, ending) } else { none }
}

fn cut_heading(phrase: Str) -> (Heading, Str)? {
  for heading in Heading.all {
    if phrase.strip_prefix(heading.name) is some(rest) { return (heading, rest) }
  }

  none
}

fn parse_side(phrase: Str) -> Term? {
  for side in Side.all {
    if phrase.strip_prefix(side.name) is some(ending) and side_endings.has(ending) {
      return :side(side, ending)
    }
  }

  none
}

fn parse_reference(phrase: Str) -> Term? {
  match phrase.cut(' ') {
    ("row", some(number)) => :row(try grid.parse_row(number.trim_start()))
    ("column", some(letter)) => :column(try grid.parse_column(letter.trim_start()))
    else => :square(try grid.parse_square(phrase))
  }
}

pub fn Term.seen_in(self, view: View) -> Term {
  claim result.as_move() == @as_move().map(move => view.move(move))

  match self {
    :heading(heading, ending) => :heading(view.heading(heading), ending)
    :diagonal(vertical, joint, horizontal, ending) => {
      // A quarter turn would otherwise give "eastsouth".
      (first, second) = (view.heading(vertical), view.heading(horizontal))
      if first.is_vertical() {
        :diagonal(first, joint, second, ending)
      } else {
        :diagonal(second, joint, first, ending)
      }
    }
    :side(side, ending) => :side(view.side(side), ending)
    :square(square) => :square(view.square(square))
    :row(row) => line_through(view.square(Square { column: 0, row }), view.heading(:east))
    :column(column) => line_through(view.square(Square { column, row: 0 }), view.heading(:south))
  }
}

fn line_through(square: Square, along: Heading) -> Term {
  if along.is_vertical() { :column(square.column) } else { :row(square.row) }
}

// Writes the term in capitals, with a capital first letter, or in lower case, as `model` is.
pub fn Term.written_like(self, model: Str) -> Text {
  plain = @spelling()
  if model == model.upper_ascii() { return plain.upper_ascii() }
  if model[0] is 'A'..='Z' { plain[..1].upper_ascii() + plain[1..] } else { plain }
}

fn Term.spelling(self) -> Text {
  match self {
    :heading(heading, ending) => "{heading.name}{ending}"
    :diagonal(vertical, joint, horizontal, ending) =>
      "{vertical.name}{joint}{horizontal.name}{ending}"
    :side(side, ending) => "{side.name}{ending}"
    :square(square) => square.name().lower_ascii()
    :row(row) => "row {grid.row_name(row)}"
    :column(column) => "column {grid.column_name(column)}"
  }
}
