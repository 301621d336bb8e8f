// Begins, finds and stops a trial.
part of state

fn State.begin_first_trial(edit self, number: Int, round: Round?, seed: u64, now: Moment) {
  require round?.is_first_trial != false
  claim if (old self).is_balanced() { @is_balanced() }

  if @trials.size() >= max_count { panic("the index can count every trial") }
  var rng = random.new(seed)
  assigned = condition.assign(@pair_counts(), edit rng)
  @trials.insert(number, Trial(assigned, edit rng, now, round))
  proof counts_follow(old self, self, number)
}

spec fn State.is_running(self, seat: Seat) -> Bool {
  @trials.row(seat.trial) is some(trial) and trial.is_running()
}

fn State.has_running_trial(self, number: Int) -> Bool { @trials.get(number)?.is_running() == true }

pub fn State.trial_of(self, seat: Seat) -> Trial {
  @trials.get(seat.trial) else fail Rejection.waiting
}

fn State.running_trial_of(self, seat: Seat) -> Trial {
  trial = @trial_of(seat)
  if not trial.is_running() { fail Rejection.over }
  trial
}

fn State.stop_trial(edit self, number: Int, outcome: Outcome, now: Moment) {
  require outcome is not :arrived
  claim if (old self).keeps_bookings() { @keeps_bookings() }
  claim @has_counts_of(old self)

  if not @has_running_trial(number) { return }
  _ = @trials.update(number, trial => trial.stop(outcome, now))
  proof counts_follow(old self, self, number)
}
