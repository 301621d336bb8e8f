// Begins a booked pair's next round, once both are ready.
part of state

// Makes a participant ready for the round after the trial that they last saw. If they have already
// moved on from that one, this does nothing.
pub fn State.get_ready(edit self, caller: CallerId, last_trial: Int?, seed: u64, now: Moment) {
  claim if (old self).keeps_bookings() { @keeps_bookings() }

  seat = @seats.get(caller) else return
  if seat.trial != last_trial { return }
  next = @trial_of(seat).next_round() else fail Rejection.unknown
  @seats.put(caller, seat.waiting())
  @begin_round_if_ready(next.booking, seed, now)
}

fn State.begin_round_if_ready(edit self, number: Int, seed: u64, now: Moment) {
  claim if (old self).keeps_bookings() { @keeps_bookings() }
  claim if (old self).is_balanced() { @is_balanced() }

  // This leaves the earlier trials alone, and everyone in their own booking and role.
  claim @trials.differs_only_at(old @trials, (old @trials).size() + 1)
  claim if (old @trials).row((old @trials).size() + 1) is not none {
    identical(@trials, old @trials)
  }

  claim every caller: CallerId {
    if (old @seats).row(caller) is some(was) {
      @seats.row(caller) is some(seat) and seat.booking == was.booking and seat.role == was.role
    }
  }

  // **No round is skipped.** A new trial is the round after those that the pair has played, and
  // counts toward the balance if it's their first.
  claim if (old self).keeps_bookings() and @trials.row((old @trials).size() + 1) is some(begun) {
    (old @bookings).row(number) is some(was)
      and begun.round is some(round)
      and round.booking == number
      and round.number == played_after((old self).latest_trial(was)) + 1
      and round.is_first_trial == (was.latest_trial is none)
  }

  guide = @ready_caller(number, :guide) else return
  walker = @ready_caller(number, :walker) else return
  var booking = @booking(number)
  if booking.is_cancelled { return }  // A NEXT may have crossed with the CANCEL.
  trial = @trials.size() + 1
  if @latest_trial(booking) is some(latest) {
    var rng = random.new(seed)
    next =
      latest.next_trial(edit rng, now) else panic("a pair is ready only if it has a round left")
    @trials.insert(trial, next)
    proof counts_follow(old self, self, trial)
  } else {
    first = Round { booking: number, number: 1, last: booking.rounds, is_first_trial: true }
    @begin_first_trial(trial, first, seed, now)
  }

  booking.latest_trial = trial
  @bookings.put(number, booking)

  // Proving this apart from the seats keeps the search short.
  prove if (old self).keeps_bookings() { @has_booked_rounds() }
  @seats.put(guide, Seat { trial, role: :guide, booking: number })
  @seats.put(walker, Seat { trial, role: :walker, booking: number })
}

// A participant is ready while their connection has a waiting seat.
fn State.ready_caller(self, booking: Int, role: Role) -> CallerId? {
  caller = try @booking(booking).caller(role)
  if @seats.get(caller) == Seat { trial: no_trial, role, booking } { caller } else { none }
}
