// Decides when a JOIN that the relay couldn't save counts as coming back. If one counts, and that
// absence then runs out, the round is interrupted and its participant isn't recorded as leaving.
// It excuses nothing else, such as QUIT or an hour's silence.
//
// A JOIN is listed under the earlier connection, whose seat it would have taken. It counts if all
// of these are true:
// 1. That connection still has its seat, so no JOIN with the code has been saved.
// 2. It came before the seat's deadline. That includes coming before there is one, since a lost
//    network takes minutes to notice.
// 3. That connection didn't then send a line or close cleanly, which shows that they weren't away.
//    But if it came while a line was being answered, whatever is read next may be older than it.
//    A line that's too long is answered without being read, and so has the same effect.
//
// This is kept in memory, since it matters just when the relay can't save. A restart needs none of
// it, as that interrupts every round.
import error
import ./rejection { Rejection }
import ./state { CallerId, Seat, State, database }

pub shared port JoinLog = FailedJoins { note, heard_from, answered, forget_unseated, so_far }

// The first JOIN that would have taken a connection's seat.
pub data Attempt { at: Moment, has_crossed_line: Bool = false }

// This also has the JOINs that are still being saved, since they may yet fail.
pub type FailedJoins { pub readonly attempts: Map<CallerId, Attempt> = Map() }

pub fn FailedJoins.new() -> FailedJoins { FailedJoins {} }

fn FailedJoins.so_far(self) -> FailedJoins { self }

// ## Noting a JOIN

// Calls `save` with the time that the JOIN came, and keeps a note of the JOIN in case that fails.
pub fn while_saving(code: Str, save: fn(Moment) -> Seat fails Rejection | error.Error) -> Seat {
  now = Clock.now()

  // The seat's deadline may pass, or the earlier connection be answered, before the save fails.
  note_code(code, now)
  save(now) catch error.Error(failure) {
    note_code(code, now)  // A hang-up that was read meanwhile has dismissed the first note.
    fail failure
  }
}

fn note_code(code: Str, at: Moment) {
  if database.state().last_caller(code) is some(earlier) { JoinLog.note(earlier, at) }
}

fn FailedJoins.note(edit self, earlier: CallerId, at: Moment) {
  if not @attempts.has(earlier) { @attempts[earlier] = Attempt { at } }
}

// ## 1. The seat

// Only a seat can be excused, so this changes no outcome. It keeps the log small.
fn FailedJoins.forget_unseated(edit self, state: State) {
  @attempts.retain((caller, _) => state.seat_of(caller) is not none)
}

// ## 2. The deadline

pub fn FailedJoins.excuses(self, caller: CallerId, deadline: Moment) -> Bool {
  @attempts.get(caller) is some(attempt) and attempt.at < deadline
}

// ## 3. Signs of life

// Call this when the connection has sent a line, or has closed cleanly.
fn FailedJoins.heard_from(edit self, caller: CallerId) {
  if @attempts.get(caller)?.has_crossed_line == false { @attempts.swap_remove(caller) }
}

// Call this when the answer to its line is ready.
fn FailedJoins.answered(edit self, caller: CallerId) {
  if edit @attempts.get(caller) is some(attempt) { attempt.has_crossed_line = true }
}
