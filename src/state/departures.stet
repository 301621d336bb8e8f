// How a seat is given up: when its volunteer leaves, when they've been away too long, or when the
// relay stops.
part of state

// How long a seat is held for a participant who hangs up in a round.
const max_absence = 5m

pub type Departure =
  | left     // They quit, or were silent for too long.
  | hung_up  // Their connection closed or broke.
  | cut_off  // The relay ended their connection for a fault of its own.

// Gives up the caller's seat if they still have one, which ends their trial if it has begun. But
// a booked participant who hangs up in a round has their seat held for them.
pub fn State.leave(edit self, caller: CallerId, departure: Departure, now: Moment) {
  claim if (old self).keeps_bookings() { @keeps_bookings() }
  claim @has_counts_of(old self)

  // **Blame.** This ends the caller's own trial and no other, and names them only if they left.
  claim if (old @seats).row(caller) is some(seat)
      and seat.held_until is none
      and (departure is not :hung_up or seat.booking is none) {
    @trials.differs_only_at(old @trials, seat.trial)
      and if (old self).is_running(seat) {
        @trials.row(seat.trial)?.ending is some(ending) and match ending.outcome {
          :guide_left => departure is not :cut_off and seat.role is :guide
          :walker_left => departure is not :cut_off and seat.role is :walker
          :interrupted => departure is :cut_off
          :arrived | :exhausted => false
        }
      }
  } else {
    identical(@trials, old @trials)
  }

  seat = @seats.get(caller) else return
  if seat.held_until is not none { return }
  if departure is :hung_up and seat.booking is not none and @has_running_trial(seat.trial) {
    @seats.put(caller, Seat { ..seat, held_until: now + max_absence })
    return
  }

  @seats.remove(caller)
  outcome: Outcome = if departure is :cut_off { :interrupted } else { seat.role.leaving() }
  @stop_trial(seat.trial, outcome, now)
}

// ## Absences

// When the first of the seats that are being held has to be given up.
pub fn State.next_deadline(self) -> Moment? {
  (try @seats.all_by(it => it.held_until).limit(1).values().first()).held_until
}

// Gives up the seats whose time had run out by `as_of`. That's when `failed` was read, and a JOIN
// may have come since. The earliest goes first, so that if both partners are away, theirs is the
// absence that ends the round.
pub fn State.end_absences(edit self, failed: FailedJoins, as_of: Moment, now: Moment) {
  claim @has_counts_of(old self)
  claim if (old self).keeps_bookings() { @keeps_bookings() }

  // **Time to return.** A trial goes on unless one of its own seats has run out of time.
  claim every number: Int {
    if (old self).is_in_time(number, as_of) { @trials.row(number) == (old @trials).row(number) }
  }

  // **Failed returns.** Nobody who tried to come back in time is recorded as leaving.
  claim @blames_no_returner(old self, failed)

  for (caller, seat) in @seats.all_by(it => it.held_until).through(as_of).to_list() {
    invariant every number: Int {
      if (old self).is_in_time(number, as_of) { @trials.row(number) == (old @trials).row(number) }
    }

    invariant @blames_no_returner(old self, failed)

    deadline = seat.held_until else panic("the index has only seats that are held")
    prove (old @seats).row(caller) == seat
    prove deadline <= as_of
    is_excused = failed.excuses(caller, deadline)
    @seats.remove(caller)
    @stop_trial(seat.trial, if is_excused { :interrupted } else { seat.role.leaving() }, now)
  }
}

spec fn State.blames_no_returner(self, before: State, failed: FailedJoins) -> Bool {
  every caller: CallerId {
    if before.keeps_bookings()
        and before.seats.row(caller) is some(seat)
        and before.is_running(seat)
        and seat.booking is not none
        and seat.held_until is some(deadline)
        and failed.attempts.get(caller) is some(attempt)
        and attempt.at < deadline {
      @trials.row(seat.trial)?.ending?.outcome != seat.role.leaving()
    }
  }
}

spec fn State.is_in_time(self, trial: Int, now: Moment) -> Bool {
  every caller: CallerId {
    if @seats.row(caller) is some(seat)
        and seat.trial == trial
        and seat.held_until is some(deadline) {
      now < deadline
    }
  }
}

// ## Stopping the relay

// Ends every trial, and sends away those who are waiting. The others keep their seats, by which
// they find what they have yet to be told.
pub fn State.interrupt(edit self, now: Moment) {
  claim if (old self).keeps_bookings() { @keeps_bookings() }
  claim @has_counts_of(old self)

  for caller in @seats.all_by(it => it.waiting).keys() { @seats.remove(caller) }

  for number in @trials.all_by(it => it.running).keys() { @stop_trial(number, :interrupted, now) }
}

// No connection outlives the relay, so a restart frees every seat too.
pub fn State.restart(edit self, now: Moment) {
  @interrupt(now)
  @seats.clear()
}
