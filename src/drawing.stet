// Draws a town as text, for someone who holds it in a given view.
import ./grid { Heading, Pose, Square }
import ./town { Landmark, Town }
import ./view { View }

// What's marked on a map besides the town. Both are given as on the original, and not in the view.
pub data Marks { walker: Pose, destination: Square? }

// Returns a line of column letters, and then a line for each row. A1 is in the top left of every
// view, so the same place has different names on different maps.
pub fn draw(town: Town, view: View, marks: Marks) -> List<Text> {
  header = List.filled_by(grid.width, column => grid.column_name(column)).join(" ")
  var lines: List<Text> = ["  {header}"]
  for row in 0..grid.width {
    var line = grid.row_name(row)
    for column in 0..grid.width {
      line.add(" {symbol_at(town, view, marks, Square { column, row })}")
    }

    lines.push(line)
  }

  lines
}

pub fn key() -> Text {
  landmarks = Landmark.all.map(landmark => "{landmark.symbol} {landmark.name}").join(", ")
  ". street, # building, {landmarks}"
}

fn symbol_at(town: Town, view: View, marks: Marks, shown: Square) -> Char {
  square = view.inverse().square(shown)
  if square == marks.walker.square { return arrow(view.heading(marks.walker.facing)) }
  if square == marks.destination { return '*' }
  if town.streets.has(square) { return '.' }
  site = town.sites.first_where(each => each.square == square) else return '#'
  site.landmark.symbol
}

table arrow(facing: Heading) -> Char {
  :north => '^'
  :east  => '>'
  :south => 'v'
  :west  => '<'
}
