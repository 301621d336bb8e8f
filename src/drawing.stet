// Draws a town as text, for someone who holds it in a given view.
import ./grid { Heading, Pose, Square }
import ./town { Landmark, Town }
import ./view { View }

// What's marked on a map besides the town. Both are given as on the original, and not in the view.
pub data Marks { walker: Pose, destination: Square? }

// "MAP", a row's number and its symbols, with a space or a newline after each.
const line_size = 6 + 2 * grid.width

// The symbol that a reader finds at this square of a drawn map.
pub spec fn shown_at(map: [u8], square: Square) -> u8? {
  map.get(line_size * (square.row + 1) + 6 + 2 * square.column)
}

// Returns a line of column letters, and then a line for each row. A1 is in the top left of every
// view, so the same place has different names on different maps.
pub fn draw(town: Town, view: View, marks: Marks) -> Text {
  claim every square: Square {
    shown_at(result, square) == symbol_at(town, view, marks, square)
  }

  lay_out(grid.all_squares().map(square => symbol_at(town, view, marks, square)))
}

fn lay_out(symbols: [Ascii]) -> Text {
  require symbols.size == grid.width * grid.width
  claim every square: Square {
    shown_at(result, square) == symbols[grid.width * square.row + square.column]
  }

  var map = "MAP   A B C D E F G H I\n"
  for row in 0..grid.width {
    invariant map.size == line_size * (row + 1)

    // The rows so far show their symbols.
    invariant every square: Square {
      if square.row < row {
        shown_at(map, square) == symbols[grid.width * square.row + square.column]
      }
    }

    map.add("MAP {grid.row_name(row)}")
    for column in 0..grid.width {
      map.push(' ')
      map.push(symbols[grid.width * row + column])
    }

    map.push('\n')
  }

  map
}

pub fn key() -> Text {
  landmarks = Landmark.all.map(landmark => "{landmark.symbol} {landmark.name}").join(", ")
  ". street, # building, {landmarks}"
}

fn symbol_at(town: Town, view: View, marks: Marks, shown: Square) -> Ascii {
  square = view.inverse().square(shown)
  if square == marks.walker.square { return arrow(view.heading(marks.walker.facing)) }
  if square == marks.destination { return '*' }
  if town.streets.has(square) { return '.' }
  site = town.sites.first_where(each => each.square == square) else return '#'
  u8(Int(site.landmark.symbol))
}

table arrow(facing: Heading) -> Ascii {
  :north => '^'
  :east  => '>'
  :south => 'v'
  :west  => '<'
}
