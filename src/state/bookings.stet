// BOOK and CANCEL.
part of state

// Returns the booking's number, which counts from 1.
pub fn State.book(edit self, take booking: Booking) -> Int {
  require booking.latest_trial is none

  (guide, walker) = (booking.guide.id.upper_ascii(), booking.walker.id.upper_ascii())
  if guide == walker or [guide, walker].any(id => @bookings.count_by(it => it.id, id) > 0) {
    fail Rejection.taken
  }

  number = @bookings.size() + 1
  @bookings.insert(number, booking)
  number
}

// The pair keep their seats, by which they find what they have yet to be told.
pub fn State.cancel(edit self, number: Int, now: Moment) {
  claim if (old self).keeps_bookings() { @keeps_bookings() }
  claim @has_counts_of(old self)

  // **Cancelling.** Any booking that isn't over can be cancelled. A refusal changes nothing, and
  // nor does cancelling again.
  claim if (old @bookings).row(number) is some(was) {
    if was.status_after((old self).latest_trial(was)) is :finished | :abandoned {
      fails :over
    } else {
      succeeds and @is_cancelled(number)
    }
  } else {
    fails :missing
  }

  claim if fails or (old self).is_cancelled(number) { identical(self, old self) }

  // **Bystanders.** This changes no other booking, no seat and no transcript, and no trial but its
  // own running one, which it only interrupts.
  claim @bookings.differs_only_at(old @bookings, number)
  claim identical(@seats, old @seats) and identical(@entries, old @entries)
  claim every each: Int {
    if (old self).keeps_bookings() and @trials.row(each) != (old @trials).row(each) {
      (old @trials).row(each) is some(was)
        and was.is_running()
        and was.round?.booking == number
        and @trials.row(each) is some(row)
        and row.ending?.outcome == :interrupted
        and row.score == was.score
    }
  }

  booking = @bookings.get(number) else fail Rejection.missing
  match booking.status_after(@latest_trial(booking)) {
    :booked | :begun => {
      if booking.latest_trial is some(trial) { @stop_trial(trial, :interrupted, now) }
      _ = @bookings.update(number, row => row.cancel())
    }
    :cancelled => {}
    :finished | :abandoned => fail Rejection.over
  }
}

pub fn State.booking(self, number: Int) -> Booking {
  @bookings.get(number) else panic("bookings are numbered without gaps, and never removed")
}

pub fn State.latest_trial(self, booking: Booking) -> Trial? {
  @trials.get(try booking.latest_trial) else panic("a trial is never removed")
}
