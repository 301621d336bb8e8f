// SAY and GO, which each add a line to a transcript.
part of state

// This bounds what one pair can make the relay store. A walk needs a few dozen.
pub const max_actions = 2_000

pub fn State.say(edit self, seat: Seat, message: Str, now: Moment) {
  claim succeeds == ((old self).is_running(seat) and not clarity.is_unclear(message))
  claim if (old self).keeps_bookings() { @keeps_bookings() }
  claim @has_counts_of(old self)

  // **Refusals.** Whether a message is unclear depends on its text alone. A refused one changes
  // nothing, so there's nothing for the partner or the lab to see.
  claim (fails :unclear) == clarity.is_unclear(message)
  claim if fails { identical(self, old self) }

  // **Messages.** The transcript gets the message as it was sent, and as it's translated from its
  // writer's map.
  claim if succeeds and (old self).trials.row(seat.trial) is some(before) {
    @last_entry(seat.trial) is some(entry)
      and entry.at == now
      and entry.action is :said(writer, sent, heard)
      and writer == seat.role
      and sent == message
      and heard == before.translation_from(seat.role).message(message)
  }

  if clarity.is_unclear(message) { fail Rejection.unclear }
  var trial = @running_trial_of(seat)
  heard = trial.say(seat.role, message)
  @record(seat.trial, trial, Entry { at: now, action: :said(seat.role, message, heard) })
}

// Returns where the move led on the walker's map, or none if it was blocked.
pub fn State.go(edit self, seat: Seat, move: Move, now: Moment) -> Pose? {
  claim if (old self).keeps_bookings() { @keeps_bookings() }
  claim @has_counts_of(old self)

  // **Refusals.** A walker in a running trial may try any single step. A refused move changes
  // nothing.
  claim if seat.role is :walker
      and (old @trials).row(seat.trial) is some(before)
      and before.is_running() {
    if before.walker_on_own_map().is_one_step(move) { succeeds } else { fails :far }
  } else {
    fails and not fails :far
  }

  claim if fails { identical(self, old self) }

  // **Steps.** The walker goes where the move leads on their own map, and that's what they're told.
  claim if succeeds and (old self).trials.row(seat.trial) is some(before) {
    result == routes.step_on_map(
      before.town.streets,
      before.view_of(:walker),
      before.walker_on_own_map(),
      move,
    )
      and @trials.row(seat.trial) is some(after)
      and after.walker_on_own_map() == (result else before.walker_on_own_map())
  }

  // The transcript gets the same place, and its distance from the destination.
  claim if succeeds and @trials.row(seat.trial) is some(after) {
    @last_entry(seat.trial) is some(entry) and entry.at == now and match entry.action {
      :stepped(asked, reached, distance) => asked == move
        and result == reached
        and after.town.streets.distance(after.walker.square) == distance
      :bumped(asked) => asked == move and result is none
      :said(_, _, _) => false
    }
  }

  if seat.role is not :walker { fail Rejection.role }
  var trial = @running_trial_of(seat)
  if trial.view_of(:walker).pose(trial.walker).heading_of(move) is none { fail Rejection.far }
  if not trial.go(move, now) {
    @record(seat.trial, trial, Entry { at: now, action: :bumped(move) })
    return none
  }

  reached = trial.view_of(:walker).pose(trial.walker)
  action = Action.stepped(move, reached, trial.score.distance)
  @record(seat.trial, trial, Entry { at: now, action })
  reached
}

// Saves a trial along with the entry for the action that it has just counted.
fn State.record(edit self, number: Int, take trial: Trial, take entry: Entry) {
  claim if (old @trials).row(number) is some(was) and trial.has_setup_of(was) {
    @has_counts_of(old self)
  }

  if trial.actions() >= max_actions { trial.stop(:exhausted, entry.at) }
  @entries.insert((number, trial.actions()), entry)
  @trials.put(number, trial)
  proof counts_follow(old self, self, number)
}
