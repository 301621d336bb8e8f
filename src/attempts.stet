// Remembers who has tried to join again. That matters just when the relay can't save, so it's kept
// in memory. A restart needs none of it, since that interrupts every round.
import ./state { CallerId, Joins }

pub shared port Attempts = AttemptLog { note, forget, has, so_far }

// An attempt is listed under the connection whose seat it would have taken.
pub type AttemptLog { first_at: Map<CallerId, Moment> = Map() }

pub fn AttemptLog.new() -> AttemptLog { AttemptLog {} }

fn AttemptLog.note(edit self, earlier: CallerId, at: Moment) {
  if not @first_at.has(earlier) { @first_at[earlier] = at }
}

fn AttemptLog.forget(edit self, earlier: CallerId) { @first_at.swap_remove(earlier) }

fn AttemptLog.has(self, earlier: CallerId) -> Bool { @first_at.has(earlier) }

fn AttemptLog.so_far(self, now: Moment) -> Joins { Joins { tried_at: @first_at, as_of: now } }
