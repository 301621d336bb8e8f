// The experiment's saved records, and the rules that every change to them has to follow.
import random
import uuid
import server/saved_state
import server/store
import ./condition { Condition }
import ./grid { Move, Pose }
import ./rejection { Rejection }
import ./routes
import ./trial { Outcome, Role, Trial }

// This bounds what one pair can make the relay store. A walk needs a few dozen.
pub const max_actions = 2_000

// Stands for one connection, and is never sent to anyone.
pub type CallerId = uuid.Uuid

// A volunteer's place in the experiment. Trials are numbered from 1, and a guide who is waiting
// has a seat in the one that will begin next.
pub data Seat { trial: Int, role: Role }

// A move is given as the walker asked for it, and `reached` as it is on the walker's map.
pub type Action =
  | said(writer: Role, sent: Text, heard: Text)
  | stepped(move: Move, reached: Pose, distance: Size)
  | bumped(move: Move)

// One line of a trial's transcript.
pub data Entry { at: Moment, action: Action }

data SeatIndexes { trial: store.Index<Int> }

SeatIndexes is store.Indexes<CallerId, Seat> {
  fn add_keys(edit self, _caller: CallerId, seat: Seat) { @trial.add(seat.trial) }
}

pub data TrialIndexes { condition: store.Index<Text> }

pub TrialIndexes is store.Indexes<Int, Trial> {
  fn add_keys(edit self, _number: Int, trial: Trial) { @condition.add(trial.condition.name) }
}

pub type State {
  seats: store.Table<CallerId, Seat, store.InMemory, SeatIndexes> = store.Table(),
  pub readonly trials: store.Table<Int, Trial, store.InMemory, TrialIndexes> = store.Table(),

  // The key is the trial's number and then the entry's, which also counts from 1.
  pub readonly entries: store.Table<(Int, Int), Entry> = store.Table(),
}

pub State is store.Tables

pub const database = saved_state.Database<State>.new()

pub fn State.new() -> State { State {} }

pub State is saved_state.Stored {
  fn rules(before: State, after: State, edit tx: saved_state.Tx) {
    is_balanced = condition.is_balanced(after.pair_counts())
    tx.guard_rule("no condition has two more pairs than another", is_balanced)

    only_running = after.trials.all_old_rows(before.trials, trial => trial.is_running())
    tx.guard_rule("a finished trial never changes", only_running)

    entries_are_fixed = after.entries.all_old_rows(before.entries, _ => false)
    tx.guard_rule("a transcript's entry is never changed or removed", entries_are_fixed)
  }
}

fn State.pair_counts(self) -> condition.Counts {
  Condition.all.map(each => @trials.count_by(it => it.condition, each.name))
}

// ## Seats

// The first of each two callers waits as the guide, and the second begins the trial as its walker.
pub fn State.join(edit self, caller: CallerId, seed: u64, now: Moment) -> Seat {
  number = @trials.size() + 1
  is_guide_waiting = @seats.count_by(it => it.trial, number) > 0
  if is_guide_waiting {
    var rng = random.new(seed)
    assigned = condition.assign(@pair_counts(), edit rng)
    @trials.insert(number, Trial(assigned, edit rng, now))
  }

  seat = Seat { trial: number, role: if is_guide_waiting { :walker } else { :guide } }
  @seats.insert(caller, seat)
  seat
}

// Gives up the caller's seat if they still have one, which ends their trial if it has begun.
pub fn State.leave(edit self, caller: CallerId, now: Moment) {
  seat = @seats.get(caller) else return
  @seats.remove(caller)
  outcome: Outcome = if seat.role is :guide { :guide_left } else { :walker_left }
  _ = @trials.update(seat.trial, trial => trial.stop(outcome, now))
}

// No connection outlives the relay, so a stop frees every seat and ends every trial.
pub fn State.interrupt(edit self, now: Moment) {
  for (caller, seat) in @seats.all().to_list() {
    @seats.remove(caller)
    _ = @trials.update(seat.trial, trial => trial.stop(:interrupted, now))
  }
}

pub fn State.trial_of(self, seat: Seat) -> Trial {
  @trials.get(seat.trial) else fail Rejection.waiting
}

// ## Actions

spec fn State.is_running(self, seat: Seat) -> Bool {
  @trials.row(seat.trial) is some(trial) and trial.is_running()
}

// The last line of the transcript of this seat's trial.
spec fn State.last_entry(self, seat: Seat) -> Entry? {
  score = (try @trials.row(seat.trial)).score
  @entries.row((seat.trial, score.steps + score.bumps + score.messages))
}

pub fn State.say(edit self, seat: Seat, message: Str, now: Moment) {
  claim succeeds == (old self).is_running(seat)

  // **Messages.** The transcript gets the message as it was sent, and as it's translated from its
  // writer's map.
  claim if succeeds and (old self).trials.row(seat.trial) is some(before) {
    @last_entry(seat) is some(entry)
      and entry.at == now
      and entry.action is :said(writer, sent, heard)
      and writer == seat.role
      and sent == message
      and heard == before.translation_from(seat.role).message(message)
  }

  var trial = @running_trial_of(seat)
  heard = trial.say(seat.role, message)
  @record(seat.trial, trial, Entry { at: now, action: :said(seat.role, message, heard) })
}

// Returns where the move led on the walker's map, or none if it was blocked.
pub fn State.go(edit self, seat: Seat, move: Move, now: Moment) -> Pose? {
  claim succeeds == (seat.role is :walker and (old self).is_running(seat))

  // **Steps.** The walker goes where the move leads on their own map, and that's what they're told.
  claim if succeeds and (old self).trials.row(seat.trial) is some(before) {
    result == routes.step_on_map(
      before.town.streets,
      before.view_of(:walker),
      before.walker_on_own_map(),
      move,
    )
      and @trials.row(seat.trial) is some(after)
      and after.walker_on_own_map() == (result else before.walker_on_own_map())
  }

  // The transcript gets the same place, and its distance from the destination.
  claim if succeeds and @trials.row(seat.trial) is some(after) {
    @last_entry(seat) is some(entry) and entry.at == now and match entry.action {
      :stepped(asked, reached, distance) => asked == move
        and result == reached
        and after.town.streets.distance(after.walker.square) == distance
      :bumped(asked) => asked == move and result is none
      :said(_, _, _) => false
    }
  }

  if seat.role is not :walker { fail Rejection.role }
  var trial = @running_trial_of(seat)
  if not trial.go(move, now) {
    @record(seat.trial, trial, Entry { at: now, action: :bumped(move) })
    return none
  }

  reached = trial.view_of(:walker).pose(trial.walker)
  action = Action.stepped(move, reached, trial.score.distance)
  @record(seat.trial, trial, Entry { at: now, action })
  reached
}

fn State.running_trial_of(self, seat: Seat) -> Trial {
  trial = @trial_of(seat)
  if not trial.is_running() { fail Rejection.over }
  trial
}

// Saves a trial along with the entry for the action that it has just counted.
fn State.record(edit self, number: Int, take trial: Trial, take entry: Entry) {
  if trial.actions() >= max_actions { trial.stop(:exhausted, entry.at) }
  @entries.insert((number, trial.actions()), entry)
  @trials.put(number, trial)
}
