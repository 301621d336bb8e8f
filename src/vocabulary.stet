// The direction vocabulary: which phrases are directions, and how each is written in another view.
import unicode
import ./grid { Coordinate, Heading, Move, Side, Square }
import ./view { View }

// A trial can leave any of these kinds of direction untranslated.
pub type Kind = compass | sides | grid

const compass_endings: List<Text> = ["", "ern", "erly", "ward", "wards", "bound", "most", "ernmost"]
const side_endings: List<Text> = ["", "s", "ward", "wards", "hand", "most"]

// An `ending` is the "wards" of "northwards", and a `joint` is the hyphen of "north-east", if any.
// `steps` are two at right angles, as in "east-north". If they begin with north or south, they're
// spelled like "south-then-east", since a hyphen alone would make a diagonal of them.
pub type Term =
  | heading(heading: Heading, ending: Text)
  | diagonal(vertical: Heading, joint: Text, horizontal: Heading, ending: Text)
  | steps(first: Heading, second: Heading, ending: Text)
  | side(side: Side, ending: Text)
  | square(Square)
  | row(Coordinate)
  | column(Coordinate)

// True of the terms that have a spelling.
pub spec fn Term.is_listed(self) -> Bool {
  match self {
    :heading(_, ending) => compass_endings.has(ending)
    :diagonal(vertical, joint, horizontal, ending) => vertical.is_vertical()
      and not horizontal.is_vertical()
      and (joint == "" or joint == "-")
      and compass_endings.has(ending)
    :steps(first, second, ending) =>
      first.is_vertical() != second.is_vertical() and compass_endings.has(ending)
    :side(_, ending) => side_endings.has(ending)
    :square(_) | :row(_) | :column(_) => true
  }
}

pub fn Term.kind(self) -> Kind {
  match self {
    :heading(_, _) | :diagonal(_, _, _, _) | :steps(_, _, _) => :compass
    :side(_, _) => :sides
    :square(_) | :row(_) | :column(_) => :grid
  }
}

// Returns none for a term that isn't one move, such as a diagonal or a whole row.
pub fn Term.as_move(self) -> Move? {
  match self {
    :heading(heading, _) => :toward(heading)
    :side(side, _) => :turn(side)
    :square(square) => :onto(square)
    :diagonal(_, _, _, _) | :steps(_, _, _) | :row(_) | :column(_) => none
  }
}

spec fn is_spelling_of(lower: Str, term: Term) -> Bool {
  match term {
    :row(row) => is_two_words(lower, "row", grid.row_name(row))
    :column(column) => is_two_words(lower, "column", grid.column_name(column).lower_ascii())
    else => lower == term.spelling()
  }
}

// There may be any blank space between the two.
spec fn is_two_words(phrase: Str, first: Str, second: Str) -> Bool {
  phrase.size > first.size + second.size
    and phrase.ends_with(second)
    and phrase.strip_prefix(first) is some(rest)
    and unicode.trim(rest) == second
}

// Returns none unless the whole phrase is one direction, in any mix of upper and lower case.
pub fn parse(phrase: Str) -> Term? {
  claim if result is some(term) {
    term.is_listed() and is_spelling_of(phrase.lower_ascii(), term)
  }

  parse_lower(phrase.lower_ascii())
}

fn parse_lower(phrase: Str) -> Term? {
  parse_compass(phrase)
    else parse_steps(phrase)
    else parse_side(phrase)
    else parse_reference(phrase)
}

fn parse_compass(phrase: Str) -> Term? {
  (first, rest) = try cut_heading(phrase)
  if compass_endings.has(rest) { return :heading(first, rest) }

  joint = if rest.starts_with("-") { "-" } else { "" }
  (second, ending) = try cut_heading(rest.trim_prefix(joint))
  is_diagonal = first.is_vertical() and not second.is_vertical() and compass_endings.has(ending)
  if is_diagonal { :diagonal(first, joint, second, ending) } else { none }
}

fn parse_steps(phrase: Str) -> Term? {
  (first, rest) = try cut_heading(phrase)
  (second, ending) = try cut_heading(try rest.strip_prefix(joint_after_step(first)))
  is_corner = first.is_vertical() != second.is_vertical() and compass_endings.has(ending)
  if is_corner { :steps(first, second, ending) } else { none }
}

fn joint_after_step(first: Heading) -> Str {
  if first.is_vertical() { "-then-" } else { "-" }
}

fn cut_heading(phrase: Str) -> (Heading, Str)? {
  for heading in Heading.all {
    if phrase.strip_prefix(heading.name) is some(rest) { return (heading, rest) }
  }

  none
}

fn parse_side(phrase: Str) -> Term? {
  for side in Side.all {
    if phrase.strip_prefix(side.name) is some(ending) and side_endings.has(ending) {
      return :side(side, ending)
    }
  }

  none
}

fn parse_reference(phrase: Str) -> Term? {
  if name_after("row", phrase) is some(number) { return :row(try grid.parse_row(number)) }
  if name_after("column", phrase) is some(letter) { return :column(try grid.parse_column(letter)) }
  :square(try grid.parse_square(phrase))
}

// Returns none unless the phrase begins with this word and then blank space of any kind.
fn name_after(word: Str, phrase: Str) -> Str? {
  rest = try phrase.strip_prefix(word)
  name = unicode.trim(rest)
  if name.size < rest.size and rest.ends_with(name) { name } else { none }
}

spec fn Term.covers(self, square: Square) -> Bool {
  self == :row(square.row) or self == :column(square.column)
}

spec fn Term.leans(self, heading: Heading) -> Bool {
  self is :diagonal(vertical, _, horizontal, _) and (heading == vertical or heading == horizontal)
}

pub fn Term.seen_in(self, view: View) -> Term {
  claim result.as_move() == @as_move().map(move => view.move(move))
  claim if @is_listed() { result.is_listed() }

  // A row or a column still runs through the same places, and a diagonal points between the same
  // ways.
  claim every square: Square { result.covers(view.square(square)) == @covers(square) }
  claim every heading: Heading { result.leans(view.heading(heading)) == @leans(heading) }

  match self {
    :heading(heading, ending) => :heading(view.heading(heading), ending)
    :diagonal(vertical, joint, horizontal, ending) => {
      // A quarter turn would otherwise give "eastsouth".
      (first, second) = (view.heading(vertical), view.heading(horizontal))
      if first.is_vertical() {
        :diagonal(first, joint, second, ending)
      } else {
        :diagonal(second, joint, first, ending)
      }
    }
    :steps(first, second, ending) => :steps(view.heading(first), view.heading(second), ending)
    :side(side, ending) => :side(view.side(side), ending)
    :square(square) => :square(view.square(square))
    :row(row) => line_through(view.square(Square { column: 0, row }), view.heading(:east))
    :column(column) => line_through(view.square(Square { column, row: 0 }), view.heading(:south))
  }
}

fn line_through(square: Square, along: Heading) -> Term {
  if along.is_vertical() { :column(square.column) } else { :row(square.row) }
}

// Writes the term in capitals, with a capital first letter, or in lower case, as `model` is.
pub fn Term.written_like(self, model: Str) -> Text {
  // **Reads back.** Whatever its case, what's written is read as this same direction.
  claim result.lower_ascii() == @spelling().lower_ascii()
  claim if @is_listed() { parse(result) == self } by { spelling_reads_back(self) }

  plain = @spelling()
  if model == model.upper_ascii() { return plain.upper_ascii() }
  if model[0] is 'A'..='Z' { plain[..1].upper_ascii() + plain[1..] } else { plain }
}

fn Term.spelling(self) -> Text {
  match self {
    :heading(heading, ending) => "{heading.name}{ending}"
    :diagonal(vertical, joint, horizontal, ending) =>
      "{vertical.name}{joint}{horizontal.name}{ending}"
    :steps(first, second, ending) => "{first.name}{joint_after_step(first)}{second.name}{ending}"
    :side(side, ending) => "{side.name}{ending}"
    :square(square) => square.name().lower_ascii()
    :row(row) => "row {grid.row_name(row)}"
    :column(column) => "column {grid.column_name(column)}"
  }
}

proof fn spelling_reads_back(term: Term) {
  require term.is_listed()
  claim parse(term.spelling()) == term

  match term {
    :diagonal(_, _, _, _) => diagonal_reads_back(term)
    :steps(_, _, _) => steps_read_back(term)
    :side(_, _) => side_reads_back(term)
    else => prove parse(term.spelling()) == term by { cases term }
  }
}

proof fn diagonal_reads_back(term: Term) {
  require term.is_listed() and term is :diagonal(_, _, _, _)
  claim parse(term.spelling()) == term
}

proof fn steps_read_back(term: Term) {
  require term.is_listed() and term is :steps(_, _, _)
  claim parse(term.spelling()) == term

  prove term.spelling().lower_ascii() == term.spelling()
  prove parse_compass(term.spelling()) is none
  prove parse_steps(term.spelling()) == term
}

proof fn side_reads_back(term: Term) {
  require term.is_listed() and term is :side(_, _)
  claim parse(term.spelling()) == term
}
