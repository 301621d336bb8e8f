// A town's streets, each with its distance from the destination. Any other square is a building.
import server/store
import ./grid { Heading, Move, Pose, Square }

pub type Streets { pub readonly destination: Square, distances: Map<Square, Size> }
  claim @distances.get(@destination) == 0

  // allow(slow-guard): a square has only four neighbors
  claim every square, distance in @distances {
    square == @destination or has_neighbor_at(@distances, square, distance - 1)
  }

  // allow(slow-guard): a square has only four neighbors
  claim every square, distance in @distances {
    not has_neighbor_below(@distances, square, distance - 1)
  }

pub Streets is store.Row

fn neighbor_distance(distances: Map<Square, Size>, square: Square, heading: Heading) -> Size? {
  try distances.get(try square.neighbor(heading))
}

fn has_neighbor_at(distances: Map<Square, Size>, square: Square, distance: Int) -> Bool {
  Heading.all.any(
    heading => neighbor_distance(distances, square, heading) is some(found) and found == distance
  )
}

fn has_neighbor_below(distances: Map<Square, Size>, square: Square, distance: Int) -> Bool {
  Heading.all.any(
    heading => neighbor_distance(distances, square, heading) is some(found) and found < distance
  )
}

// True if the distances found so far are right, and none is over `limit`.
spec fn is_measured(distances: Map<Square, Size>, destination: Square, limit: Int) -> Bool {
  distances.get(destination) == 0 and every square, distance in distances {
    distance <= limit
      and (square == destination or has_neighbor_at(distances, square, distance - 1))
      and not has_neighbor_below(distances, square, distance - 1)
  }
}

// Searches outward from the destination, and leaves out the squares that are cut off from it.
pub fn Streets.new(destination: Square, open: [Square]) -> Streets {
  var distances = Map<Square, Size>()
  distances[destination] = 0
  for reached in 0..open.size {
    invariant is_measured(distances, destination, reached)
    invariant every square in open {
      distances.has(square) or not has_neighbor_below(distances, square, reached)
    }

    for at, square in open {
      invariant is_measured(distances, destination, reached + 1)
      invariant every other in open {
        distances.has(other) or not has_neighbor_below(distances, other, reached)
      }

      invariant every other in open[..at] {
        distances.has(other) or not has_neighbor_at(distances, other, reached)
      }

      if not distances.has(square) and has_neighbor_at(distances, square, reached) {
        distances[square] = reached + 1
      }
    }
  }

  Streets { destination, distances }
}

// The fewest steps from here to the destination, or none for a building.
pub fn Streets.distance(self, square: Square) -> Size? { try @distances.get(square) }

pub fn Streets.has(self, square: Square) -> Bool { @distances.has(square) }

// Returns none if the move doesn't lead to a street.
pub fn Streets.step(self, pose: Pose, move: Move) -> Pose? {
  facing = try pose.heading_of(move)
  square = try pose.square.neighbor(facing)
  if @has(square) { Pose { square, facing } } else { none }
}

// ## Routes

// True if the route keeps to the streets, and ends at the destination.
pub spec fn arrives(streets: Streets, from: Pose, route: [Move]) -> Bool {
  move = route.first() else return from.square == streets.destination
  streets.step(from, move) is some(next) and arrives(streets, next, route[1..])
}

// A way out of this square to a street that's `distance` from the destination, if there is one.
spec fn way_to(streets: Streets, square: Square, distance: Int) -> Heading {
  leading_there = Heading.all.filter(
    heading => neighbor_distance(streets.distances, square, heading) is some(found)
      and found == distance
  )
  leading_there.first() else :north
}

pub spec fn shortest_route(streets: Streets, from: Pose, distance: Int) -> [Move] {
  if distance <= 0 { return [] }
  move = Move.toward(way_to(streets, from.square, distance - 1))
  next = streets.step(from, move) else return []
  [move] + shortest_route(streets, next, distance - 1)
}

// **Reachable.** From every street, there's a route to the destination that's as long as the
// street's distance says.
pub proof fn is_reachable(streets: Streets, from: Pose, distance: Size) {
  require streets.distance(from.square) == distance
  claim arrives(streets, from, shortest_route(streets, from, distance))
  claim shortest_route(streets, from, distance).size == distance

  move = Move.toward(way_to(streets, from.square, distance - 1))
  if distance > 0 and streets.step(from, move) is some(next) {
    is_reachable(streets, next, distance - 1)
  }
}

// No route is shorter than that.
pub proof fn has_no_shortcut(streets: Streets, from: Pose, route: [Move]) {
  require arrives(streets, from, route)
  claim if streets.distance(from.square) is some(distance) { distance <= route.size }

  if route.first() is some(move) and streets.step(from, move) is some(next) {
    has_no_shortcut(streets, next, route[1..])
  }
}
