// The eight ways to turn or mirror a map.
import ./grid { Heading, Move, Pose, Side, Square, last }

pub type QuarterTurns = Int where 0 <= it < 4

// A view first swaps east with west if it's mirrored, and then turns the map clockwise. Each of
// its methods says what something on the original map becomes on the copy.
pub data View { turns: QuarterTurns = 0, is_mirrored: Bool = false }

pub fn View.square(self, square: Square) -> Square {
  column: grid.Coordinate = if @is_mirrored { last - square.column } else { square.column }
  row = square.row
  match @turns {
    0 => Square { column, row }
    1 => Square { column: last - row, row: column }
    2 => Square { column: last - column, row: last - row }
    3 => Square { column: row, row: last - column }
  }
}

pub fn View.heading(self, heading: Heading) -> Heading {
  mirrored = if @is_mirrored and not heading.is_vertical() { heading.opposite() } else { heading }
  match @turns {
    0 => mirrored
    1 => mirrored.turned(:right)
    2 => mirrored.opposite()
    3 => mirrored.turned(:left)
  }
}

pub fn View.side(self, side: Side) -> Side {
  if not @is_mirrored { side } else if side is :left { :right } else { :left }
}

pub fn View.pose(self, pose: Pose) -> Pose {
  Pose { square: @square(pose.square), facing: @heading(pose.facing) }
}

pub fn View.move(self, move: Move) -> Move {
  match move {
    :toward(heading) => :toward(@heading(heading))
    :turn(side) => :turn(@side(side))
    :onto(square) => :onto(@square(square))
    :forward | :back => move
  }
}

// The view that leads from the copy back to the original.
pub fn View.inverse(self) -> View {
  claim every square: Square { result.square(@square(square)) == square }
  claim every move: Move { @move(result.move(move)) == move }

  if @is_mirrored { self } else { View { turns: (4 - @turns) % 4 } }
}

// The view that does this one and then `next`.
pub fn View.then(self, next: View) -> View {
  claim every square: Square { result.square(square) == next.square(@square(square)) }

  turns = if next.is_mirrored { 4 - @turns } else { @turns }
  View { turns: (turns + next.turns) % 4, is_mirrored: @is_mirrored != next.is_mirrored }
}

// A copy is the same town: squares are neighbors on it just as they are on the original.
pub proof fn keeps_neighbors(view: View, square: Square, heading: Heading) {
  claim view.square(square).neighbor(view.heading(heading))
    == square.neighbor(heading).map(next => view.square(next))
}

// A move leads the same way on the copy as on the original.
pub proof fn keeps_moves(view: View, pose: Pose, move: Move) {
  claim view.pose(pose).heading_of(view.move(move))
    == pose.heading_of(move).map(heading => view.heading(heading))
}
