// The saved bookings, and how their participants are seated for each round.
part of state

// Both keys are in capitals, so that neither depends on case.
pub data BookingIndexes { id: store.Index<Text>, code: store.Index<Text> }

pub BookingIndexes is store.Indexes<Int, Booking> {
  fn add_keys(edit self, _number: Int, booking: Booking) {
    // Cancelling before any trial frees the IDs, but not the codes. The IDs aren't unique keys,
    // since older records may have one in two bookings.
    if not booking.is_cancelled or booking.latest_trial is not none {
      @id.add(booking.guide.id.upper_ascii())
      @id.add(booking.walker.id.upper_ascii())
    }

    @code.add_unique(booking.guide.code)
    @code.add_unique(booking.walker.code)
  }
}

// Returns the booking's number, which counts from 1.
pub fn State.book(edit self, take booking: Booking) -> Int {
  require booking.latest_trial is none

  (guide, walker) = (booking.guide.id.upper_ascii(), booking.walker.id.upper_ascii())
  if guide == walker or [guide, walker].any(id => @bookings.count_by(it => it.id, id) > 0) {
    fail Rejection.taken
  }

  number = @bookings.size() + 1
  @bookings.insert(number, booking)
  number
}

// The pair keep their seats, by which they find what they have yet to be told.
pub fn State.cancel(edit self, number: Int, now: Moment) {
  claim if (old self).keeps_bookings() { @keeps_bookings() }
  claim @has_counts_of(old self)

  // **Cancelling.** Any booking that isn't over can be cancelled. A refusal changes nothing, and
  // nor does cancelling again.
  claim if (old @bookings).row(number) is some(was) {
    if was.status_after((old self).latest_trial(was)) is :finished | :abandoned {
      fails :over
    } else {
      succeeds and @is_cancelled(number)
    }
  } else {
    fails :missing
  }

  claim if fails or (old self).is_cancelled(number) { identical(self, old self) }

  // **Bystanders.** This changes no other booking, no seat and no transcript, and no trial but its
  // own running one, which it only interrupts.
  claim @bookings.differs_only_at(old @bookings, number)
  claim identical(@seats, old @seats) and identical(@entries, old @entries)
  claim every each: Int {
    if (old self).keeps_bookings() and @trials.row(each) != (old @trials).row(each) {
      (old @trials).row(each) is some(was)
        and was.is_running()
        and was.round?.booking == number
        and @trials.row(each) is some(row)
        and row.ending?.outcome == :interrupted
        and row.score == was.score
    }
  }

  booking = @bookings.get(number) else fail Rejection.missing
  match booking.status_after(@latest_trial(booking)) {
    :booked | :begun => {
      if booking.latest_trial is some(trial) { @stop_trial(trial, :interrupted, now) }
      _ = @bookings.update(number, row => row.cancel())
    }
    :cancelled => {}
    :finished | :abandoned => fail Rejection.over
  }
}

pub fn State.booking(self, number: Int) -> Booking {
  @bookings.get(number) else panic("bookings are numbered without gaps, and never removed")
}

pub fn State.latest_trial(self, booking: Booking) -> Trial? {
  @trials.get(try booking.latest_trial) else panic("a trial is never removed")
}

// Seats the participant who has this code, which is given in capitals. The caller takes the place
// of any connection that they had before.
pub fn State.join_booking(edit self, caller: CallerId, code: Str, seed: u64, now: Moment) -> Seat {
  claim if (old self).keeps_bookings() { @keeps_bookings() }
  claim if (old self).is_balanced() { @is_balanced() }

  // **Codes.** A code gives a seat only in its own booking and role, and none once that's
  // cancelled.
  claim if succeeds {
    @seats.row(caller) == result
      and result.booking is some(booked)
      and (old @bookings).row(booked) is some(row)
      and not row.is_cancelled
      and code == if result.role is :guide { row.guide.code } else { row.walker.code }
  }

  // **Rejoining.** This changes no transcript, and nothing of a trial but its count of rejoins.
  claim identical(@entries, old @entries)
  claim every each: Int {
    if (old @trials).row(each) is some(was) {
      @trials.row(each) is some(row)
        and row.has_setup_of(was)
        and row.score == was.score
        and row.walker == was.walker
        and row.ending == was.ending
    }
  }

  (number, booking) = @bookings.find(it => it.code, code) else fail Rejection.code
  if booking.status_after(@latest_trial(booking)) is not :booked | :begun { fail Rejection.over }

  role = booking.role_of(code)
  if booking.caller(role) is some(earlier) { @seats.remove(earlier) }
  _ = @bookings.update(number, row => row.set_caller(role, caller))
  if booking.latest_trial is some(trial) and @has_running_trial(trial) {
    _ = @trials.update(trial, row => row.count_rejoin())
    proof counts_follow(old self, self, trial)
    @seats.insert(caller, Seat { trial, role, booking: number })
  } else {
    @seats.insert(caller, Seat { trial: no_trial, role, booking: number })
    @begin_round_if_ready(number, seed, now)
  }

  @seats.get(caller) else panic("the caller has just been seated")
}

// The last connection that joined with this code, which is given in capitals.
pub fn State.last_caller(self, code: Str) -> CallerId? {
  (_, booking) = try @bookings.find(it => it.code, code)
  booking.caller(booking.role_of(code))
}

// True if the code that gave the caller this seat has since been used on another connection.
pub fn State.has_replaced(self, caller: CallerId, seat: Seat) -> Bool {
  seat.booking is some(number) and @booking(number).caller(seat.role) != caller
}

pub fn State.has_cancelled(self, seat: Seat) -> Bool {
  seat.booking is some(number) and @booking(number).is_cancelled
}

// Makes a participant ready for the round after the trial that they last saw. If they have already
// moved on from that one, this does nothing.
pub fn State.get_ready(edit self, caller: CallerId, last_trial: Int?, seed: u64, now: Moment) {
  claim if (old self).keeps_bookings() { @keeps_bookings() }

  seat = @seats.get(caller) else return
  if seat.trial != last_trial { return }
  next = @trial_of(seat).next_round() else fail Rejection.unknown
  @seats.put(caller, seat.waiting())
  @begin_round_if_ready(next.booking, seed, now)
}

fn State.begin_round_if_ready(edit self, number: Int, seed: u64, now: Moment) {
  claim if (old self).keeps_bookings() { @keeps_bookings() }
  claim if (old self).is_balanced() { @is_balanced() }

  // This leaves the earlier trials alone, and everyone in their own booking and role.
  claim @trials.differs_only_at(old @trials, (old @trials).size() + 1)
  claim if (old @trials).row((old @trials).size() + 1) is not none {
    identical(@trials, old @trials)
  }

  claim every caller: CallerId {
    if (old @seats).row(caller) is some(was) {
      @seats.row(caller) is some(seat) and seat.booking == was.booking and seat.role == was.role
    }
  }

  // **No round is skipped.** A new trial is the round after those that the pair has played, and
  // counts toward the balance if it's their first.
  claim if (old self).keeps_bookings() and @trials.row((old @trials).size() + 1) is some(begun) {
    (old @bookings).row(number) is some(was)
      and begun.round is some(round)
      and round.booking == number
      and round.number == played_after((old self).latest_trial(was)) + 1
      and round.is_first_trial == (was.latest_trial is none)
  }

  guide = @ready_caller(number, :guide) else return
  walker = @ready_caller(number, :walker) else return
  var booking = @booking(number)
  if booking.is_cancelled { return }  // A NEXT may have crossed with the CANCEL.
  trial = @trials.size() + 1
  if @latest_trial(booking) is some(latest) {
    var rng = random.new(seed)
    next =
      latest.next_trial(edit rng, now) else panic("a pair is ready only if it has a round left")
    @trials.insert(trial, next)
    proof counts_follow(old self, self, trial)
  } else {
    first = Round { booking: number, number: 1, last: booking.rounds, is_first_trial: true }
    @begin_first_trial(trial, first, seed, now)
  }

  booking.latest_trial = trial
  @bookings.put(number, booking)

  // Proving this apart from the seats keeps the search short.
  prove if (old self).keeps_bookings() { @has_booked_rounds() }
  @seats.put(guide, Seat { trial, role: :guide, booking: number })
  @seats.put(walker, Seat { trial, role: :walker, booking: number })
}

// A participant is ready while their connection has a waiting seat.
fn State.ready_caller(self, booking: Int, role: Role) -> CallerId? {
  caller = try @booking(booking).caller(role)
  if @seats.get(caller) == Seat { trial: no_trial, role, booking } { caller } else { none }
}
