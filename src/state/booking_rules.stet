// What's true of every booked pair's records. State.rules proves that each change keeps it so.
part of state

spec fn State.keeps_bookings(self) -> Bool {
  @has_booked_rounds()
    and @has_rounds_in_order()
    and @has_booked_seats()
    and @runs_nothing_cancelled()
}

pub proof fn begins_keeping_bookings() { claim State {}.keeps_bookings() }

// Each round is one of those that were booked, and each booking knows its latest trial.
spec fn State.has_booked_rounds(self) -> Bool {
  every number: Int {
    if @trials.row(number) is some(trial) {
      1 <= number <= @trials.size()
        and if trial.round is some(round) {
          @bookings.row(round.booking) is some(booking)
            and round.number <= round.last == booking.rounds
            and booking.latest_trial is some(latest)
            and number <= latest
        }
    }
  }
    and every number: Int {
      if @bookings.row(number)?.latest_trial is some(latest) {
        @trials.row(latest)?.round?.booking == number
      }
    }
}

spec fn State.has_rounds_in_order(self) -> Bool {
  every first: Int {
    every second: Int {
      if first < second
          and @trials.row(first) is some(earlier)
          and @trials.row(second) is some(later) {
        may_come_after(later, earlier)
      }
    }
  }
}

// **Rounds.** A pair keeps its condition and its turn, and counts toward the balance only once. It
// has one trial at a time, none after either has left, and a round again only if that was
// interrupted.
spec fn may_come_after(later: Trial, earlier: Trial) -> Bool {
  if later.round is some(round) and earlier.round is some(was) and round.booking == was.booking {
    later.condition == earlier.condition
      and later.twist == earlier.twist
      and not round.is_first_trial
      and earlier.ending is some(ending)
      and match ending.outcome {
        :arrived | :exhausted => was.number < round.number
        :interrupted => was.number <= round.number
        :guide_left | :walker_left => false
      }
  }
}

// **Partners.** A round's seats belong to its booking, and walk-ins sit only in walk-in trials. A
// booked seat is held by just the connection that last joined in that role.
spec fn State.has_booked_seats(self) -> Bool {
  every caller: CallerId {
    if @seats.row(caller) is some(seat) {
      (seat.is_waiting()
          or (@trials.row(seat.trial) is some(trial) and trial.round?.booking == seat.booking))
        and if seat.booking is some(number) {
          @bookings.row(number) is some(booking) and booking.caller(seat.role) == caller
        }
    }
  }
}

// A booking is never removed, and keeps its participants, their codes and its number of rounds.
spec fn State.has_bookings_of(self, before: State) -> Bool {
  every number: Int {
    if before.bookings.row(number) is some(was) {
      @bookings.row(number) is some(booking)
        and booking.guide.id == was.guide.id
        and booking.guide.code == was.guide.code
        and booking.walker.id == was.walker.id
        and booking.walker.code == was.walker.code
        and booking.rounds == was.rounds
    }
  }
}

// ## Participants
// A place is a role in a booking. IDs are in capitals here, since their case doesn't matter.

spec fn id_in(booking: Booking, role: Role) -> Text {
  if role is :guide { booking.guide.id.upper_ascii() } else { booking.walker.id.upper_ascii() }
}

// True if the participant has played in this place, or may yet.
spec fn State.is_placed(self, id: Text, number: Int, role: Role) -> Bool {
  @bookings.row(number) is some(booking)
    and id_in(booking, role) == id
    and (booking.latest_trial is not none or not booking.is_cancelled)
}

spec fn State.has_one_place(self, id: Text) -> Bool {
  every first: Int {
    every second: Int {
      not (@is_placed(id, first, :guide) and @is_placed(id, second, :walker)) and every role: Role {
        if @is_placed(id, first, role) and @is_placed(id, second, role) { first == second }
      }
    }
  }
}

pub proof fn begins_with_one_place(id: Text) { claim State {}.has_one_place(id) }

// The ID that TRIALS shows for this role in this trial.
spec fn State.player(self, trial: Int, role: Role) -> Text? {
  round = try @trials.row(trial)?.round
  id_in(try @bookings.row(round.booking), role)
}

// **One part.** In any two trials that show my ID, I have the same role, partner and condition.
pub proof fn plays_one_part(state: State, id: Text, a: Int, role_a: Role, b: Int, role_b: Role) {
  require state.keeps_bookings() and state.has_one_place(id)
  require state.player(a, role_a) == id and state.player(b, role_b) == id
  claim role_a == role_b
  claim state.player(a, role_a.partner()) == state.player(b, role_b.partner())
  claim state.trials.row(a)?.condition == state.trials.row(b)?.condition

  prove state.trials.row(a)?.round is some(round) and state.is_placed(id, round.booking, role_a)
  prove state.trials.row(b)?.round is some(round) and state.is_placed(id, round.booking, role_b)
}

// ## Cancelled bookings

spec fn State.is_cancelled(self, booking: Int) -> Bool {
  @bookings.row(booking)?.is_cancelled == true
}

spec fn State.runs_nothing_cancelled(self) -> Bool {
  every number: Int {
    if @trials.row(number) is some(trial) and trial.round is some(round) and trial.is_running() {
      not @is_cancelled(round.booking)
    }
  }
}

// **Cancelled for good.** It stays cancelled, gets no new trial, and none of its trials changes.
spec fn State.leaves_cancelled_alone(self, before: State) -> Bool {
  every booking: Int {
    if before.is_cancelled(booking) { @is_cancelled(booking) }
  }
    and every number: Int {
      if @trials.row(number)?.round is some(round) and before.is_cancelled(round.booking) {
        @trials.row(number) == before.trials.row(number)
      }
    }
}
