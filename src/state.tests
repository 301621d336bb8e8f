import error
import system { FakeDisk }
import server/rules
import ./grid
import ./walking { best_heading }

const now = Moment.epoch()

fn caller_id(number: Int) -> CallerId { uuid.v4(List.filled(16, u8(number))) }

test "every nine pairs in a row fill the nine conditions" (seed: u32) {
  var state = State {}
  for caller in 0..54 {
    _ = state.join(caller_id(caller), u64(Int(seed) + caller), now)
  }

  assigned = state.trials.all().values().map(trial => trial.condition)
  expect assigned.size == 27
  for block in assigned.chunks(9) { expect Set.of(block).size == 9 }
}

const guide = Seat { trial: 1, role: :guide }
const walker = Seat { trial: 1, role: :walker }

fn one_pair() -> State {
  var state = State {}
  for caller in 0..2 { _ = state.join(caller_id(caller), 1, now) }

  state
}

test "a trial ends with its last allowed action" {
  var state = one_pair()
  for _ in 0..max_actions { state.say(guide, "hello", now) }

  expect state.trial_of(guide).ending?.outcome == :exhausted
  expect state.say(guide, "hello", now) fails :over
  expect state.go(walker, :forward, now) fails :over
  expect state.entries.size() == max_actions
}

test "moves count toward the limit, and arriving with the last one is still arriving" {
  var state = one_pair()
  is_in_time = each(true, false)
  bumps = max_actions - town.route_length + if is_in_time { 0 } else { 1 }
  building = grid.Square { column: 1, row: 1 }
  for _ in 0..bumps { _ = state.go(walker, :onto(building), now) }

  while state.trial_of(walker).is_running() {
    _ = state.go(walker, :toward(best_heading(state.trial_of(walker))), now)
  }

  expect state.entries.size() == max_actions
  expect state.trial_of(walker).ending?.outcome == if is_in_time { :arrived } else { :exhausted }
}

type Tampering = extra_pair | revived_trial | removed_entry

test "the store refuses a change that breaks a rule"
    with Fs, Disk, FileInfo, FileControl = FakeDisk.new() {
  tampering = each(Tampering.all)
  with saved_state.Store = database.open_in("data", saved_state.Options {}) {
    running = database.change(rules.no_caller(), (state, _) => {
      for caller in 0..2 { _ = state.join(caller_id(caller), 1, now) }

      state.say(guide, "hello", now)
      trial = state.trial_of(guide)
      state.leave(caller_id(0), :left, now)
      trial
    })

    expect database.change(rules.no_caller(), (state, tx) => {
      tx.skip_proof()
      match tampering {
        :extra_pair => state.trials.insert(2, running)
        :revived_trial => state.trials.put(1, running)
        :removed_entry => state.entries.remove((1, 1))
      }
    }) fails error.Error { status: 500, .. }
  }
}
