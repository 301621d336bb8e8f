// What it means for a route to be correct on the map that a volunteer holds. Only proofs use this.
import ./grid { Move, Pose }
import ./streets { Streets }
import ./view { View, keeps_moves, keeps_neighbors }

// Where a move leads on the map, or none if the map shows no street there.
pub spec fn step_on_map(streets: Streets, view: View, from: Pose, move: Move) -> Pose? {
  facing = try from.heading_of(move)
  square = try from.square.neighbor(facing)
  if streets.has(view.inverse().square(square)) { Pose { square, facing } } else { none }
}

// True if the route keeps to the map's streets, and ends where the map has the destination.
pub spec fn is_correct(streets: Streets, view: View, from: Pose, route: [Move]) -> Bool {
  move = route.first() else return from.square == view.square(streets.destination)
  step_on_map(streets, view, from, move) is some(next)
    and is_correct(streets, view, next, route[1..])
}

pub proof fn survives_twist(streets: Streets, view: View, twist: View, from: Pose, route: [Move]) {
  claim is_correct(streets, view, from, route)
    == is_correct(streets, view.then(twist), twist.pose(from), route.map(move => twist.move(move)))

  if route.first() is some(first) {
    step_survives_twist(streets, view, twist, from, first)
    if step_on_map(streets, view, from, first) is some(next) {
      survives_twist(streets, view, twist, next, route[1..])
    }
  }
}

proof fn step_survives_twist(streets: Streets, view: View, twist: View, from: Pose, move: Move) {
  claim step_on_map(streets, view.then(twist), twist.pose(from), twist.move(move))
    == step_on_map(streets, view, from, move).map(next => twist.pose(next))

  keeps_moves(twist, from, move)
  if from.heading_of(move) is some(heading) { keeps_neighbors(twist, from.square, heading) }
}
