// The experiment's saved records, and the rules that every change to them has to follow.
import random
import uuid
import server/saved_state
import server/store
import ./condition { Condition }
import ./rejection { Rejection }
import ./trial { Outcome, Role, Trial }

// Stands for one connection, and is never sent to anyone.
pub type CallerId = uuid.Uuid

// A volunteer's place in the experiment. Trials are numbered from 1, and a guide who is waiting
// has a seat in the one that will begin next.
pub data Seat { trial: Int, role: Role }

data SeatIndexes { trial: store.Index<Int> }

SeatIndexes is store.Indexes<CallerId, Seat> {
  fn add_keys(edit self, _caller: CallerId, seat: Seat) { @trial.add(seat.trial) }
}

pub data TrialIndexes { condition: store.Index<Text> }

pub TrialIndexes is store.Indexes<Int, Trial> {
  fn add_keys(edit self, _number: Int, trial: Trial) { @condition.add(trial.condition.name) }
}

pub type State {
  seats: store.Table<CallerId, Seat, store.InMemory, SeatIndexes> = store.Table(),
  pub readonly trials: store.Table<Int, Trial, store.InMemory, TrialIndexes> = store.Table(),
}

pub State is store.Tables

pub const database = saved_state.Database<State>.new()

pub State is saved_state.Stored {
  fn rules(_before: State, after: State, edit tx: saved_state.Tx) {
    is_balanced = condition.is_balanced(after.pair_counts())
    tx.guard_rule("no condition has two more pairs than another", is_balanced)
  }
}

fn State.pair_counts(self) -> condition.Counts {
  Condition.all.map(each => @trials.count_by(it => it.condition, each.name))
}

// The first of each two callers waits as the guide, and the second begins the trial as its walker.
pub fn State.join(edit self, caller: CallerId, seed: u64, now: Moment) -> Seat {
  number = @trials.size() + 1
  is_guide_waiting = @seats.count_by(it => it.trial, number) > 0
  if is_guide_waiting {
    var rng = random.new(seed)
    assigned = condition.assign(@pair_counts(), edit rng)
    @trials.insert(number, Trial(assigned, edit rng, now))
  }

  seat = Seat { trial: number, role: if is_guide_waiting { :walker } else { :guide } }
  @seats.insert(caller, seat)
  seat
}

// Gives up the caller's seat if they still have one, which ends their trial if it has begun.
pub fn State.leave(edit self, caller: CallerId, now: Moment) {
  seat = @seats.get(caller) else return
  @seats.remove(caller)
  outcome: Outcome = if seat.role is :guide { :guide_left } else { :walker_left }
  _ = @trials.update(seat.trial, trial => trial.stop(outcome, now))
}

pub fn State.trial_of(self, seat: Seat) -> Trial {
  @trials.get(seat.trial) else fail Rejection.waiting
}
