const now = Moment.epoch()

fn caller_id(number: Int) -> CallerId { uuid.v4(List.filled(16, u8(number))) }

test "every nine pairs in a row fill the nine conditions" (seed: u32) {
  var state = State {}
  for caller in 0..54 {
    _ = state.join(caller_id(caller), u64(Int(seed) + caller), now)
  }

  assigned = state.trials.all().values().map(trial => trial.condition)
  expect assigned.size == 27
  for block in assigned.chunks(9) { expect Set.of(block).size == 9 }
}
