// Makes up a town.
import random
import server/store
import ./grid { Heading, Pose, Square }
import ./streets { Streets }

// Every walker starts this far from the destination, so that trials can be compared.
pub const route_length = 12

const road_closure_chance = 0.3

pub table Landmark | symbol: Char {
  bakery           | 'b'
  church           | 'c'
  museum           | 'm'
  park             | 'p'
}

pub data Site { landmark: Landmark, square: Square }

pub type Town {
  pub readonly streets: Streets,
  pub readonly start: Pose,
  pub readonly sites: List<Site>,
}
  claim @streets.distance(@start.square) == route_length

pub Town is store.Row

// The same seed always gives the same town.
pub fn Town.new(seed: u64) -> Town {
  // The start is off the destination's row, column and diagonals.
  spec across = result.start.square.column - result.streets.destination.column
  spec down = result.start.square.row - result.streets.destination.row
  claim across != 0 and down != 0 and across != down and across != -down

  // The destination is off row 5, column E and both corner-to-corner diagonals.
  spec column = result.streets.destination.column
  spec row = result.streets.destination.row
  claim row != 4 and column != 4 and column != row and column + row != 8

  var rng = random.new(seed)
  loop {
    streets = lay_streets(edit rng)
    starts = grid.all_squares().filter(square => is_good_start(streets, square))
    square = rng.choice(starts) else continue
    facing = Heading.all[rng.below(Heading.all.size)]
    return Town { streets, start: Pose { square, facing }, sites: place_landmarks(edit rng) }
  }
}

// If the start shared a row, a column or a diagonal with the destination, a route's mirror image
// could arrive too, and an untranslated direction would do no harm for the lab to measure.
fn is_good_start(streets: Streets, square: Square) -> Bool {
  streets.distance(square) == route_length and not are_in_line(square, streets.destination)
}

// Each mirror leaves one line through the center in place, so a square on it could have the same
// name on both maps. Rotated trials avoid those lines too, so that their towns are comparable.
fn is_good_destination(square: Square) -> Bool {
  not are_in_line(square, Square { column: grid.last / 2, row: grid.last / 2 })
}

// True if the squares share a row, a column or a diagonal.
fn are_in_line(a: Square, b: Square) -> Bool {
  (across, down) = ((a.column - b.column).abs(), (a.row - b.row).abs())
  across == 0 or down == 0 or across == down
}

// Roads run along every other row and column, from one crossing to the next, around the blocks.
type Plot = crossing | road | block

fn plot_at(square: Square) -> Plot {
  match (square.column % 2, square.row % 2) {
    (0, 0) => :crossing
    (1, 1) => :block
    else => :road
  }
}

fn lay_streets(edit rng: random.Rng) -> Streets {
  var open = List<Square>()
  for square in grid.all_squares() {
    is_open = match plot_at(square) {
      :crossing => true
      :road => not rng.chance(road_closure_chance)
      :block => false
    }

    if is_open { open.push(square) }
  }

  destinations = open.filter(square => is_good_destination(square))
  Streets(rng.choice(destinations) else panic("the crossings are open"), open)
}

fn place_landmarks(edit rng: random.Rng) -> List<Site> {
  var blocks = grid.all_squares().filter(square => plot_at(square) is :block)
  rng.shuffle(edit blocks)
  Landmark.all.map(landmark => Site { landmark, square: blocks[Int(landmark)] })
}
