// Seats a caller, as a walk-in or by their code.
part of state

pub fn State.seat_of(self, caller: CallerId) -> Seat? { @seats.get(caller) }

// The first of each two walk-ins waits as the guide, and the second begins the trial as its walker.
pub fn State.join(edit self, caller: CallerId, seed: u64, now: Moment) -> Seat {
  claim if (old self).keeps_bookings() { @keeps_bookings() }
  claim if (old self).is_balanced() { @is_balanced() }

  var seat = Seat { trial: no_trial, role: :guide }
  if @seats.all_with_key(it => it.waiting, walk_ins).keys().first() is some(guide) {
    number = @trials.size() + 1
    @begin_first_trial(number, none, seed, now)
    @seats.put(guide, Seat { trial: number, role: :guide })
    seat = Seat { trial: number, role: :walker }
  }

  @seats.insert(caller, seat)
  seat
}

// Seats the participant who has this code, which is given in capitals. The caller takes the place
// of any connection that they had before.
pub fn State.join_booking(edit self, caller: CallerId, code: Str, seed: u64, now: Moment) -> Seat {
  claim if (old self).keeps_bookings() { @keeps_bookings() }
  claim if (old self).is_balanced() { @is_balanced() }

  // **Codes.** A code gives a seat only in its own booking and role, and none once that's
  // cancelled.
  claim if succeeds {
    @seats.row(caller) == result
      and result.booking is some(booked)
      and (old @bookings).row(booked) is some(row)
      and not row.is_cancelled
      and code == if result.role is :guide { row.guide.code } else { row.walker.code }
  }

  // **Rejoining.** This changes no transcript, and nothing of a trial but its count of rejoins.
  claim identical(@entries, old @entries)
  claim every each: Int {
    if (old @trials).row(each) is some(was) {
      @trials.row(each) is some(row)
        and row.has_setup_of(was)
        and row.score == was.score
        and row.walker == was.walker
        and row.ending == was.ending
    }
  }

  (number, booking) = @bookings.find(it => it.code, code) else fail Rejection.code
  if booking.status_after(@latest_trial(booking)) is not :booked | :begun { fail Rejection.over }

  role = booking.role_of(code)
  if booking.caller(role) is some(earlier) { @seats.remove(earlier) }
  _ = @bookings.update(number, row => row.set_caller(role, caller))
  if booking.latest_trial is some(trial) and @has_running_trial(trial) {
    _ = @trials.update(trial, row => row.count_rejoin())
    proof counts_follow(old self, self, trial)
    @seats.insert(caller, Seat { trial, role, booking: number })
  } else {
    @seats.insert(caller, Seat { trial: no_trial, role, booking: number })
    @begin_round_if_ready(number, seed, now)
  }

  @seats.get(caller) else panic("the caller has just been seated")
}

// The last connection that joined with this code, which is given in capitals.
pub fn State.last_caller(self, code: Str) -> CallerId? {
  (_, booking) = try @bookings.find(it => it.code, code)
  booking.caller(booking.role_of(code))
}

// True if the code that gave the caller this seat has since been used on another connection.
pub fn State.has_replaced(self, caller: CallerId, seat: Seat) -> Bool {
  seat.booking is some(number) and @booking(number).caller(seat.role) != caller
}

pub fn State.has_cancelled(self, seat: Seat) -> Bool {
  seat.booking is some(number) and @booking(number).is_cancelled
}
