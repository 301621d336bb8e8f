// The rows of the tables that the lab can ask for.
import csv
import ./booking { Status, played_after }
import ./condition { Condition }
import ./grid { Move }
import ./score { Score }
import ./state { Entry, State }
import ./trial { Role, RoundNumber, Trial }

// ## Conditions

type Mean = Decimal(2)

// The means and the recoveries are those of the trials that arrived.
pub data ConditionRow {
  condition: Text,
  pairs: Int,
  running: Int,
  arrived: Int,
  mean_wrong_turns: Mean?,
  mean_extra_steps: Mean?,
  mean_messages: Mean?,
  recoveries: Int,
  messages_per_recovery: Mean?,
}

pub ConditionRow is csv.Csv

// With no round, this covers all of them.
pub fn condition_row(
  state: State,
  condition: Condition,
  round: RoundNumber? = none,
) -> ConditionRow {
  var walk_in_pairs = 0, bookings = Set<Int>(), running = 0, arrivals = List<Score>()
  for row in state.trials.all_with_key(it => it.condition, Int(condition)) {
    trial = row.value()
    if round is some(number) and trial.round_number() != number { continue }
    if trial.round?.booking is some(booking) { bookings.add(booking) } else { walk_in_pairs += 1 }
    if trial.is_running() { running += 1 }
    if trial.ending?.outcome == :arrived { arrivals.push(trial.score) }
  }

  arrived = arrivals.size
  recoveries = arrivals.sum(score => score.recoveries)
  ConditionRow {
    condition: condition.name,
    pairs: walk_in_pairs + bookings.size,
    running,
    arrived,
    mean_wrong_turns: mean(arrivals.sum(score => score.wrong_turns), arrived),
    mean_extra_steps: mean(arrivals.sum(score => score.extra_steps()), arrived),
    mean_messages: mean(arrivals.sum(score => score.messages), arrived),
    recoveries,
    messages_per_recovery: mean(arrivals.sum(score => score.recovery_messages), recoveries),
  }
}

// A mean of nothing is none, and not 0.
fn mean(total: Int, count: Int) -> Mean? {
  if count == 0 { none } else { Mean.from_ratio(total, count, :half_even) }
}

// ## Bookings

pub data BookingRow {
  booking: Int,
  guide: Text,
  walker: Text,
  guide_code: Text,
  walker_code: Text,
  rounds: Int,
  played: Int,
  status: Status,
}

pub BookingRow is csv.Csv

pub fn booking_row(state: State, number: Int) -> BookingRow {
  booking = state.booking(number)
  latest = state.latest_trial(booking)
  BookingRow {
    booking: number,
    guide: booking.guide.id,
    walker: booking.walker.id,
    guide_code: booking.guide.code,
    walker_code: booking.walker.code,
    rounds: booking.rounds,
    played: played_after(latest),
    status: booking.status_after(latest),
  }
}

// ## Trials

pub data TrialRow {
  trial: Int,
  condition: Text,
  degrees: Int,  // how far the walker's map is turned clockwise from the guide's, after any mirror
  outcome: Text,
  started: Text,
  duration_ms: Int?,
  steps: Int,
  extra_steps: Int,
  bumps: Int,
  wrong_turns: Int,
  messages: Int,
  recoveries: Int,
  recovery_messages: Int,
  unrecovered_messages: Int,
  booking: Int?,
  round: Int,
  guide: Text?,
  walker: Text?,
  rejoins: Int,
}

pub TrialRow is csv.Csv

pub fn trial_row(state: State, number: Int) -> TrialRow {
  trial = state.trials.get(number) else panic("trials are numbered without gaps")
  booking = trial.round.map(round => state.booking(round.booking))
  score = trial.score
  TrialRow {
    trial: number,
    condition: trial.condition.name,
    degrees: 90 * trial.twist.turns,
    outcome: if trial.ending is some(ending) { ending.outcome.name } else { "running" },
    started: "{trial.started}",
    duration_ms: duration_ms(trial),
    steps: score.steps,
    extra_steps: score.extra_steps(),
    bumps: score.bumps,
    wrong_turns: score.wrong_turns,
    messages: score.messages,
    recoveries: score.recoveries,
    recovery_messages: score.recovery_messages,
    unrecovered_messages: score.unrecovered_messages(),
    booking: trial.round?.booking,
    round: trial.round_number(),
    guide: booking?.guide.id,
    walker: booking?.walker.id,
    rejoins: trial.rejoins,
  }
}

// After a crash, an interrupted trial's ending has the time of the restart, which would mislead.
fn duration_ms(trial: Trial) -> Int? {
  ending = try trial.ending
  if ending.outcome is :interrupted { none } else { (ending.at - trial.started).ms() }
}

// ## Transcripts

// `received` is the message that the partner read, or the square that the walker reached.
pub data EntryRow {
  ms: Int,
  role: Role,
  action: Text,
  sent: Text,
  received: Text,
  distance: Int? = none,
}

pub EntryRow is csv.Csv

pub fn entry_row(trial: Trial, entry: Entry) -> EntryRow {
  ms = (entry.at - trial.started).ms()
  match entry.action {
    :said(role, sent, received) => EntryRow { ms, role, action: "say", sent, received }
    :stepped(move, reached, distance) => EntryRow {
      ms,
      role: :walker,
      action: "step",
      sent: move_name(move),
      received: reached.square.name(),
      distance,
    }
    :bumped(move) => EntryRow {
      ms,
      role: :walker,
      action: "bump",
      sent: move_name(move),
      received: "",
    }
  }
}

fn move_name(move: Move) -> Text {
  match move {
    :toward(heading) => heading.name
    :turn(side) => side.name
    :forward => "forward"
    :back => "back"
    :onto(square) => square.name()
  }
}
