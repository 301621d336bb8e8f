// The rows of the tables that the lab can ask for.
import csv
import ./condition { Condition }
import ./score { Score }
import ./state { State }

type Mean = Decimal(2)

// The means and the recoveries are those of the pairs that arrived.
pub data ConditionRow {
  condition: Text,
  pairs: Int,
  running: Int,
  arrived: Int,
  mean_wrong_turns: Mean?,
  mean_extra_steps: Mean?,
  mean_messages: Mean?,
  recoveries: Int,
  messages_per_recovery: Mean?,
}

pub ConditionRow is csv.Csv

pub fn condition_row(state: State, condition: Condition) -> ConditionRow {
  var pairs = 0, running = 0, arrivals = List<Score>()
  for row in state.trials.all_with_key(it => it.condition, condition.name) {
    trial = row.value()
    pairs += 1
    if trial.is_running() { running += 1 }
    if trial.ending?.outcome == :arrived { arrivals.push(trial.score) }
  }

  arrived = arrivals.size
  recoveries = arrivals.sum(score => score.recoveries)
  ConditionRow {
    condition: condition.name,
    pairs,
    running,
    arrived,
    mean_wrong_turns: mean(arrivals.sum(score => score.wrong_turns), arrived),
    mean_extra_steps: mean(arrivals.sum(score => score.extra_steps()), arrived),
    mean_messages: mean(arrivals.sum(score => score.messages), arrived),
    recoveries,
    messages_per_recovery: mean(arrivals.sum(score => score.recovery_messages), recoveries),
  }
}

// A mean of nothing is none, and not 0.
fn mean(total: Int, count: Int) -> Mean? {
  if count == 0 { none } else { Mean.from_ratio(total, count, :half_even) }
}
