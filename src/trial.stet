// One pair's walk through one town. Places are kept as they are on the town's original map, and
// are turned on their way to or from a volunteer.
import random
import server/store
import ./condition { Condition }
import ./grid { Move, Pose }
import ./routes
import ./score { Score }
import ./town { Town }
import ./translation { Translation }
import ./view { View }

pub type Role = guide | walker

pub spec fn Role.partner(self) -> Role {
  if self is :guide { :walker } else { :guide }
}

pub type Outcome =
  | arrived
  | guide_left
  | walker_left
  | exhausted    // The pair used up its moves and messages.
  | interrupted  // The relay stopped or cut one of the pair off, or their booking was cancelled.

pub fn Role.leaving(self) -> Outcome {
  if self is :guide { :guide_left } else { :walker_left }
}

pub data Ending { outcome: Outcome, at: Moment }

const max_rounds = 20

pub type RoundNumber = Int where 1 <= it <= max_rounds

// Where a trial stands in its pair's booking. Round 1 may be repeated, so its number doesn't
// say whether the trial is the pair's first.
pub data Round { booking: Int, number: RoundNumber, last: RoundNumber, is_first_trial: Bool }

pub type Trial {
  pub readonly condition: Condition,
  pub readonly town: Town,
  pub readonly guide_view: View,
  pub readonly twist: View,  // from the guide's map to the walker's
  pub readonly started: Moment,
  pub readonly walker: Pose,
  pub readonly score: Score,
  pub readonly ending: Ending? = none,
  pub readonly round: Round? = none,  // none for walk-ins
  pub readonly rejoins: Size = 0,
}
  claim @twist != View {} and @twist.is_mirrored == @condition.is_mirrored

  // The walker is always on a street, and is scored by its distance.
  claim @town.streets.distance(@walker.square) == @score.distance
  claim @town.streets.distance(@town.start.square) == @score.shortest
  claim (@ending?.outcome == :arrived) == (@score.distance == 0)

pub Trial is store.Row

pub fn Trial.new(
  condition: Condition,
  edit rng: random.Rng,
  now: Moment,
  round: Round? = none,
) -> Trial {
  claim result.condition == condition

  new_town = Town(rng.next())
  Trial {
    condition,
    guide_view: View { turns: rng.below(4), is_mirrored: rng.chance(0.5) },
    twist: condition.draw_twist(edit rng),
    started: now,
    walker: new_town.start,
    score: Score(town.route_length),
    town: new_town,
    round,
  }
}

pub fn Trial.is_running(self) -> Bool { @ending is none }

pub fn Trial.is_played(self) -> Bool { @ending?.outcome is some(:arrived | :exhausted) }

// A walk-in pair's only trial counts as its round 1.
pub fn Trial.round_number(self) -> RoundNumber { @round?.number else 1 }

// A pair counts toward its condition by its first trial.
pub fn Trial.is_pairs_first(self) -> Bool { @round?.is_first_trial else true }

// The round that the pair has next, if this trial has ended and their booking goes on.
pub fn Trial.next_round(self) -> Round? {
  again = Round { ..try @round, is_first_trial: false }
  match (try @ending).outcome {
    :interrupted => again
    :arrived | :exhausted if again.number < again.last => Round {
      ..again,
      number: again.number + 1,
    }
    :arrived | :exhausted | :guide_left | :walker_left => none
  }
}

// That round's trial, which has a new town but the same condition and twist.
pub fn Trial.next_trial(self, edit rng: random.Rng, now: Moment) -> Trial? {
  Trial { ..Trial(@condition, edit rng, now, try @next_round()), twist: @twist }
}

pub spec fn Trial.has_setup_of(self, other: Trial) -> Bool {
  @condition == other.condition
    and identical(@town, other.town)
    and @guide_view == other.guide_view
    and @twist == other.twist
    and @started == other.started
    and @round == other.round
}

// The number of moves and messages so far.
pub fn Trial.actions(self) -> Int { @score.steps + @score.bumps + @score.messages }

// The same for claims, which have no limit on a sum.
pub spec fn Trial.length(self) -> Int { @score.steps + @score.bumps + @score.messages }

// The view that leads from the town's original map to this volunteer's.
pub fn Trial.view_of(self, role: Role) -> View {
  match role {
    :guide => @guide_view
    :walker => @guide_view.then(@twist)
  }
}

pub spec fn Trial.walker_on_own_map(self) -> Pose { @view_of(:walker).pose(@walker) }

pub spec fn Trial.destination_for(self, role: Role) -> grid.Square {
  @view_of(role).square(@town.streets.destination)
}

// **Different maps.** Partners never hold the town the same way round.
pub proof fn maps_differ(trial: Trial) {
  spec b1 = grid.Square { column: 1, row: 0 }  // It's on none of the mirrors' axes.
  claim trial.view_of(:guide).square(b1) != trial.view_of(:walker).square(b1)
}

pub fn Trial.translation_from(self, writer: Role) -> Translation {
  // It leads from the writer's map to their partner's, whichever of them is writing.
  claim @view_of(writer).then(result.view) == @view_of(writer.partner())
  claim result.left_alone == @condition.left_alone

  Translation {
    view: if writer is :guide { @twist } else { @twist.inverse() },
    left_alone: @condition.left_alone,
  }
}

// **Correct routes.** From anywhere in the town, a route that's correct on the guide's map is
// correct on the walker's once each of its moves has been translated, and a wrong one stays wrong.
pub proof fn keeps_routes(trial: Trial, from: Pose, route: [Move]) {
  spec streets = trial.town.streets
  spec guides = trial.view_of(:guide)
  spec walkers = trial.view_of(:walker)
  spec twist = trial.translation_from(:guide).view
  claim routes.is_correct(streets, guides, guides.pose(from), route)
    == routes.is_correct(streets, walkers, walkers.pose(from), route.map(move => twist.move(move)))

  routes.survives_twist(streets, guides, twist, guides.pose(from), route)
}

// Counts a message, and returns it as the writer's partner is to read it.
pub fn Trial.say(edit self, writer: Role, message: Str) -> Text {
  require @is_running()
  claim result == (old self).translation_from(writer).message(message)

  @score.message()
  @translation_from(writer).message(message)
}

// Makes a move that's given by the walker's map. Returns false if it was blocked.
pub fn Trial.go(edit self, move: Move, now: Moment) -> Bool {
  require @is_running()

  // The walker goes just where their own map says that the move leads.
  spec view = old @view_of(:walker)
  spec expected = routes.step_on_map(old @town.streets, view, view.pose(old @walker), move)
  claim if result {
    expected == view.pose(@walker)
  } else {
    expected is none and @walker == old @walker
  }

  // The move counts once, as a step or as a bump.
  claim @score.steps == old @score.steps + if result { 1 } else { 0 }
  claim @score.bumps == old @score.bumps + if result { 0 } else { 1 }

  streets = @town.streets
  next = streets.step(@walker, @view_of(:walker).inverse().move(move)) else {
    @score.move(none)
    return false
  }

  @walker = next
  @score.move(streets.distance(next.square))
  if @score.distance == 0 { @ending = Ending { outcome: :arrived, at: now } }
  true
}

pub fn Trial.count_rejoin(edit self) { @rejoins += 1 }

// Ends the trial before the walker has arrived. One that's already over stays as it is.
pub fn Trial.stop(edit self, outcome: Outcome, now: Moment) {
  require outcome is not :arrived

  if @is_running() { @ending = Ending { outcome, at: now } }
}
