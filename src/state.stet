// The experiment's saved records, and the rules that every change to them has to follow. The
// changes themselves are in the parts on the first line, and what the rules need on the second.
part state/actions, state/bookings, state/departures, state/rounds, state/seats, state/trials
part state/balance, state/booking_rules, state/transcript_rules

import random
import uuid
import server/saved_state
import server/store
import ./booking { Booking, played_after }
import ./clarity
import ./condition { Condition }
import ./failed_joins { FailedJoins }
import ./grid { Move, Pose }
import ./rejection { Rejection }
import ./routes
import ./score { Event, Score }
import ./town
import ./trial { Outcome, Role, Round, Trial }

// Stands for one connection, and is never sent to anyone.
pub type CallerId = uuid.Uuid

// Trials are numbered from 1, so none has this number.
const no_trial = 0

// A volunteer's place in the experiment.
pub data Seat {
  trial: Int,
  role: Role,
  booking: Int? = none,        // none for a walk-in
  held_until: Moment? = none,  // set once a participant has hung up in a round
}

pub fn Seat.is_waiting(self) -> Bool { @trial == no_trial }

pub fn Seat.waiting(self) -> Seat { Seat { ..self, trial: no_trial } }

// A move is given as the walker asked for it, and `reached` as it is on the walker's map.
pub type Action =
  | said(writer: Role, sent: Text, heard: Text)
  | stepped(move: Move, reached: Pose, distance: Size)
  | bumped(move: Move)

// One line of a trial's transcript.
pub data Entry { at: Moment, action: Action }

// Those who are waiting are listed under their booking, or else under this number.
const walk_ins = 0

data SeatIndexes { waiting: store.Index<Int>, held_until: store.Index<Moment> }

SeatIndexes is store.Indexes<CallerId, Seat> {
  fn add_keys(edit self, _caller: CallerId, seat: Seat) {
    if seat.is_waiting() { @waiting.add(seat.booking else walk_ins) }
    if seat.held_until is some(deadline) { @held_until.add(deadline) }
  }
}

pub data TrialIndexes {
  condition: store.Index<Int>,
  pairs: store.Index<Int>,  // by condition too, but with only each pair's first trial
  running: store.Index<Int>,
}

pub TrialIndexes is store.Indexes<Int, Trial> {
  fn add_keys(edit self, number: Int, trial: Trial) {
    @condition.add(Int(trial.condition))
    if trial.is_pairs_first() { @pairs.add(Int(trial.condition)) }
    if trial.is_running() { @running.add(number) }
  }
}

// Both keys are in capitals, so that neither depends on case.
pub data BookingIndexes { id: store.Index<Text>, code: store.Index<Text> }

pub BookingIndexes is store.Indexes<Int, Booking> {
  fn add_keys(edit self, _number: Int, booking: Booking) {
    // Cancelling before any trial frees the IDs, but not the codes. The IDs aren't unique keys,
    // since older records may have one in two bookings.
    if not booking.is_cancelled or booking.latest_trial is not none {
      @id.add(booking.guide.id.upper_ascii())
      @id.add(booking.walker.id.upper_ascii())
    }

    @code.add_unique(booking.guide.code)
    @code.add_unique(booking.walker.code)
  }
}

pub type State {
  seats: store.Table<CallerId, Seat, store.InMemory, SeatIndexes> = store.Table(),
  pub readonly trials: store.Table<Int, Trial, store.InMemory, TrialIndexes> = store.Table(),
  pub readonly bookings: store.Table<Int, Booking, store.InMemory, BookingIndexes> = store.Table(),

  // The key is the trial's number and then the entry's, which also counts from 1.
  pub readonly entries: store.Table<(Int, Int), Entry> = store.Table(),
}

pub State is store.Tables

pub const database = saved_state.Database<State>.new()

pub fn State.new() -> State { State {} }

pub State is saved_state.Stored {
  fn rules(before: State, after: State, edit tx: saved_state.Tx) {
    is_balanced = condition.is_balanced(after.pair_counts())
    tx.guard_rule("no condition has two more pairs than another", is_balanced)

    only_running = after.trials.all_old_rows(before.trials, trial => trial.is_running())
    kept_only_running = tx.keeps_rule("a finished trial never changes", only_running)
    proved require kept_only_running

    entries_are_fixed = after.entries.all_old_rows(before.entries, _ => false)
    kept_entries =
      tx.keeps_rule("a transcript's entry is never changed or removed", entries_are_fixed)
    proved require kept_entries

    if not tx.skips_proof {
      // **Balance.** No change unbalances the saved trials, so the guard above never refuses one.
      proved require if before.is_balanced() { after.is_balanced() }
      proved require if before.is_balanced() { is_balanced }

      // **True records.** A trial's score and its walker's place are those of its transcript.
      proved require after.follows_from(before)

      // **Destinations.** A new trial's has a different name on each map. An older one's may not.
      proved require every number: Int {
        if before.trials.row(number) is none and after.trials.row(number) is some(trial) {
          trial.destination_for(:guide) != trial.destination_for(:walker)
        }
      }

      // **Bookings.** Booked pairs play only what was booked, in order, and with each other.
      proved require after.has_bookings_of(before)
      proved require if before.keeps_bookings() { after.keeps_bookings() }
      proved require if before.keeps_bookings() { after.leaves_cancelled_alone(before) }

      // **IDs.** No change gives an ID a second place. Older records may have one with two.
      proved require every id: Text {
        if before.has_one_place(id) { after.has_one_place(id) }
      }
    }
  }
}
