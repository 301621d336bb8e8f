import uuid
import ./grid { Heading }
import ./walking { best_heading }

const now = Moment.epoch()

// Runs one pair's trial: + is a step closer, - retraces one, m a message and q the guide quitting.
fn play(edit state: State, walk: Str) {
  number = state.trials.size()
  guide_id = uuid.v4(List.filled(16, u8(2 * number)))
  _ = state.join(guide_id, 0, now)
  walker = state.join(uuid.v4(List.filled(16, u8(2 * number + 1))), u64(number), now)
  guide = state.seat_of(guide_id) else panic("they have joined")
  var trail = List<Heading>()
  for i, event in walk.bytes {
    at = now + 1s * (i + 1)
    match event {
      'm' => state.say(guide, "hello", at)
      'q' => state.leave(guide_id, :left, at)
      '+' => {
        heading = best_heading(state.trial_of(walker))
        trail.push(heading)
        _ = state.go(walker, :toward(heading), at)
      }
      else => {
        heading = trail.pop() else panic("there's no step to retrace")
        _ = state.go(walker, :toward(heading.opposite()), at)
      }
    }
  }
}

test "a condition's means are of the pairs that arrived" {
  var state = State.new()
  for walk in ["mm++++++++++++", "+++--mm+++-m+++++++++", "++-mmmm+++++++++++", "+-mq", "+"] {
    for _ in Condition.all { play(edit state, walk) }
  }

  for condition in Condition.all {
    expect condition_row(state, condition) == ConditionRow {
      condition: condition.name,
      pairs: 5,
      running: 1,
      arrived: 3,
      mean_wrong_turns: 1.00,
      mean_extra_steps: 2.67,
      mean_messages: 3.00,
      recoveries: 3,
      messages_per_recovery: 2.33,
    }
  }
}

test "each condition's row counts only its own trials" {
  var state = State.new()
  for i in 0..9 { play(edit state, "m".repeat(i) + "++++++++++++") }

  for i, trial in state.trials.all().values() {
    row = condition_row(state, trial.condition)
    expect row.pairs == 1 and row.mean_messages == Mean.from_ratio(i, 1, :half_even)
  }
}

test "a transcript's times count from the start of the trial" {
  var state = State.new()
  _ = state.join(uuid.v4(List.filled(16, u8(0))), 0, now)
  walker = state.join(uuid.v4(List.filled(16, u8(1))), 0, now + 1m)
  state.say(walker, "hello", now + 1m + 1500ms)
  entry = state.entries.get((1, 1)) else panic("it was said")
  expect entry_row(state.trial_of(walker), entry).ms == 1_500
}

test "a condition with no arrivals has no means" {
  row = condition_row(State.new(), :rotated_full)
  expect row.mean_wrong_turns is none and row.messages_per_recovery is none
}

test "a trial's row has its score, even if it wasn't finished" {
  var state = State.new()
  play(edit state, "m+++--mmm+++-mmq")
  trial = state.trials.get(1) else panic("it was played")
  expect trial_row(state, 1) == TrialRow {
    trial: 1,
    condition: trial.condition.name,
    degrees: [0, 90, 180, 270][trial.twist.turns],
    outcome: "guide_left",
    started: "1970-01-01T00:00:00.000Z",
    duration_ms: 16_000,
    steps: 9,
    extra_steps: 6,
    bumps: 0,
    wrong_turns: 2,
    messages: 6,
    recoveries: 1,
    recovery_messages: 3,
    unrecovered_messages: 2,
    booking: none,
    round: 1,
    guide: none,
    walker: none,
    rejoins: 0,
  }
}
