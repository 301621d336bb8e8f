// Squares, headings and moves on a square grid, with north at the top and A1 in the top left.
pub const width = 9
pub const last = width - 1

pub type Coordinate = Int where 0 <= it < width

pub type Heading = north | east | south | west
pub type Side = left | right

pub fn Heading.turned(self, side: Side) -> Heading {
  match (self, side) {
    (:west, :right) | (:east, :left) => :north
    (:north, :right) | (:south, :left) => :east
    (:east, :right) | (:west, :left) => :south
    (:south, :right) | (:north, :left) => :west
  }
}

pub fn Heading.opposite(self) -> Heading { @turned(:right).turned(:right) }

pub fn Heading.is_vertical(self) -> Bool { self is :north | :south }

// ## Squares

pub data Square { column: Coordinate, row: Coordinate }

pub fn all_squares() -> List<Square> {
  List.filled_by(width * width, i => Square { column: i % width, row: i / width })
}

// Returns none at the edge of the grid.
pub fn Square.neighbor(self, heading: Heading) -> Square? {
  match heading {
    :north => Square { column: @column, row: try Coordinate.of(@row - 1) }
    :east => Square { column: try Coordinate.of(@column + 1), row: @row }
    :south => Square { column: @column, row: try Coordinate.of(@row + 1) }
    :west => Square { column: try Coordinate.of(@column - 1), row: @row }
  }
}

pub fn column_name(column: Coordinate) -> Text { "ABCDEFGHI"[column..column + 1] }

pub fn row_name(row: Coordinate) -> Text { "{row + 1}" }

pub fn Square.name(self) -> Text { column_name(@column) + row_name(@row) }

pub fn parse_column(word: [u8]) -> Coordinate? {
  [letter] = word else return none
  Coordinate.of(Int(letter.lower_ascii()) - 'a')
}

pub fn parse_row(word: [u8]) -> Coordinate? {
  [digit] = word else return none
  Coordinate.of(Int(digit) - '1')
}

pub fn parse_square(word: [u8]) -> Square? {
  if word.size != 2 { return none }
  Square { column: try parse_column(word[..1]), row: try parse_row(word[1..]) }
}

// ## Moves

// Where a walker stands, and which way they face.
pub data Pose { square: Square, facing: Heading }

// The ways to ask for one step.
pub type Move = toward(Heading) | turn(Side) | forward | back | onto(Square)

// Every move is, but one that names a square which doesn't share a side with this one.
pub spec fn Pose.is_one_step(self, move: Move) -> Bool {
  if move is :onto(target) {
    (target.column - @square.column).abs() + (target.row - @square.row).abs() == 1
  }
}

// Returns none for a move onto a square that isn't next to this one.
pub fn Pose.heading_of(self, move: Move) -> Heading? {
  match move {
    :toward(heading) => heading
    :turn(side) => @facing.turned(side)
    :forward => @facing
    :back => @facing.opposite()
    :onto(target) => match (target.column - @square.column, target.row - @square.row) {
      (0, -1) => :north
      (1, 0) => :east
      (0, 1) => :south
      (-1, 0) => :west
      else => none
    }
  }
}
