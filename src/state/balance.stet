// Counts the pairs in each condition, and proves that the counts stay balanced.
part of state

// An index counts no further than this, which is far more trials than fit in memory.
const max_count = 1 << 50

fn State.pair_counts(self) -> condition.Counts {
  claim every each: Condition { result[Int(each)] == min(@pairs_in(each).size(), max_count) }

  Condition.all.map(each => @pair_count(each))
}

fn State.pair_count(self, condition: Condition) -> Int {
  claim result == min(@pairs_in(condition).size(), max_count)

  @trials.count_by(it => it.pairs, Int(condition))
}

// These are picked by each trial's own condition, so that the proof doesn't trust the index.
spec fn State.pairs_in(self, condition: Condition) -> SpecMap<Int, Trial> {
  @trials.contents().filter((_, trial) => trial.is_pairs_first() and trial.condition == condition)
}

spec fn State.is_balanced(self) -> Bool {
  every first: Condition {
    every second: Condition { @pairs_in(first).size() - @pairs_in(second).size() <= 1 }
  }
}

spec fn State.has_counts_of(self, other: State) -> Bool {
  every each: Condition { @pairs_in(each).size() == other.pairs_in(each).size() }
}

pub proof fn begins_balanced() { claim State {}.is_balanced() }

spec fn State.has_pair_at(self, number: Int, condition: Condition) -> Bool {
  @trials.row(number) is some(trial) and trial.is_pairs_first() and trial.condition == condition
}

// Changing one trial moves only that trial from one count to another.
proof fn counts_follow(before: State, after: State, number: Int) {
  require after.trials.differs_only_at(before.trials, number)
  claim every each: Condition {
    after.pairs_in(each).size() - Int(after.has_pair_at(number, each))
      == before.pairs_in(each).size() - Int(before.has_pair_at(number, each))
  } by {
    prove after.pairs_in(each).without(number) == before.pairs_in(each).without(number)
  }
}
