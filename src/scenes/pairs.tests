// Plays a pair, on the connections "guide" and "walker". Every byte that they're sent is compared
// with the model, so nothing else can slip in, such as their condition or their partner's place.
import server/scenarios { close, set_disk_fault, wait }
import ../plain { Model }
import ../plain_rounds { closed }
import ./client { expect_turned_away, is_refused, receive, send, with_server }
import ./researcher {
  Codes, ask_lab, measure_columns, outcome_of, pair_columns, progress, send_as_lab, trial_row,
  turn_of, untimed_transcript,
}

// ## What they're told

pub const waiting = "WAIT for a partner\n"
pub const round_ending = "END arrived\nWAIT send NEXT when ready\n"
pub const last_ending = "END arrived\n{closed}"
pub const sent_away = "END interrupted\n{closed}"

pub const guides_briefing = """
  INFO Talk your partner to the *, which they can't see. They start at the arrow.
  INFO Send SAY and a message, MAP or QUIT.
  """

pub const walkers_briefing = """
  INFO You are the arrow. Your partner knows where you have to go.
  INFO Send GO and a direction for each step, SAY and a message, MAP or QUIT.
  """

const shared_briefing = """
  INFO Write compass words in full, and squares like C4. Left and right are the walker's own.
  INFO Use left and right only as directions. Name rows and columns one at a time, like row 3 or column C.
  INFO North is up. Key: . street, # building, b bakery, c church, m museum, p park
  """

pub const unclear_reply =
  `ERR unclear Reword it with phrases like "row 3", "this row for 2 steps", `
    + `"row 3 to row 5", "correct" or "turn right".`
    + "\n"

// `round` is written like "1 of 3", and walk-ins have none.
pub fn briefing(role: Str, trial: Int, round: Str?, model: Model) -> Text {
  is_guide = role == "guide"
  "START {role} in trial {trial}\n"
    + (if round is some(name) { "INFO Round {name}.\n" } else { "" })
    + (if is_guide { guides_briefing } else { walkers_briefing })
    + "\n{shared_briefing}\n"
    + if is_guide { copy model.guides_map } else { model.walkers_map() }
}

// Leaves out what the model of rounds doesn't know: maps, places and advice.
pub fn outline(told: Str) -> Text {
  told.split('\n')
    .filter(line => line.cut(' ').0 is not "MAP" | "AT" | "INFO" or line.starts_with("INFO Round"))
    .map(line => if line.starts_with("ERR ") {
      line.words().list()[..2].join(" ")
    } else {
      "{line}"
    })
    .join("\n")
}

// ## Beginning and leaving

// Joins as walk-ins, and returns their briefings.
pub fn pair_up() -> (Text, Text) {
  expect send("guide", "JOIN") == waiting
  walkers = send("walker", "JOIN")
  (receive("guide"), walkers)
}

// Takes what each was sent as a trial began, and returns a model of it.
pub fn expect_start(guides: Str, walkers: Str, trial: Int, round: Str?) -> Model {
  (condition, degrees) = turn_of(trial)
  model = Model(send("guide", "MAP"), condition, degrees)
  expect model.guides_map.size == model.walkers_map().size and model.distance() == 12
  expect guides == briefing("guide", trial, round, model)
  expect walkers == briefing("walker", trial, round, model)
  model
}

pub fn begin_trial(trial: Int) -> Model {
  (guides, walkers) = pair_up()
  expect_start(guides, walkers, trial, none)
}

// Joins with their codes, on new connections.
pub fn join_round(codes: Codes, trial: Int, round: Str) -> Model {
  expect send("guide", "JOIN {codes.guide}") == waiting
  walkers = send("walker", "JOIN {codes.walker}")
  expect_start(receive("guide"), walkers, trial, round)
}

pub fn next_round(trial: Int, round: Str) -> Model {
  expect send("guide", "NEXT") == "OK\n"
  walkers = send("walker", "next")
  expect walkers.starts_with("OK\n")
  expect_start(receive("guide"), walkers.trim_prefix("OK\n"), trial, round)
}

// Starts the relay, and plays nine walk-in trials, so one in each condition.
pub fn in_each_condition(play: fn(edit Model, Int)) {
  with_server(() => {
    var conditions = Set<Text>()
    for trial in 1..=9 {
      var model = begin_trial(trial)
      conditions.add(model.condition)
      play(edit model, trial)
      hang_up_both()
    }

    expect conditions.size == 9
  })
}

pub fn hang_up_both() {
  close("guide")
  close("walker")
}

// Sends a JOIN that the relay can't save.
pub fn fail_to_join(code: Str) {
  set_disk_fault(:full)
  expect is_refused(send("stranger", "JOIN {code}"), "down")
  set_disk_fault(:ok)
  close("stranger")
}

pub fn expect_over(codes: Codes) {
  for code in [codes.guide, codes.walker] { expect_turned_away("JOIN {code}", "over") }
}

// ## Talking and walking

pub fn expect_say(edit model: Model, writer: Str, message: Str) {
  reply = send(writer, "SAY {message}")
  heard = receive(if writer == "guide" { "walker" } else { "guide" })
  if plain.is_unclear(message) {
    expect reply == unclear_reply and heard == ""
  } else {
    expect reply == "OK\n"
    expect heard == "HEARD {model.say(writer, message)}\n"
  }
}

pub fn expect_go(edit model: Model, word: Str) {
  reply = model.go(word)
  ending = if model.distance() == 0 { last_ending } else { "" }
  expect send("walker", "GO {word}") == reply + ending
  expect receive("guide") == ending
}

pub fn step_closer(edit model: Model) { expect_go(edit model, plain.compass[model.best_way()]) }

pub fn walk_until(edit model: Model, distance: Int) {
  while model.distance() > distance { step_closer(edit model) }
}

// Takes a step closer if no building is next to the walker, and returns the square of one that is.
pub fn walk_to_building(edit model: Model) -> Text {
  if model.neighboring_building() is none { step_closer(edit model) }
  model.neighboring_building() else panic("a road runs past a block")
}

pub fn expect_bump(edit model: Model) {
  building = walk_to_building(edit model)
  expect_go(edit model, building)
}

// These never arrive, since each is either blocked or undoes the one before.
pub fn idle_moves(count: Int) -> Text { "GO back\n".repeat(count) }

// Returns the GO lines of a shortest route, and their replies.
fn shortest_walk(edit model: Model) -> (Text, Text) {
  var lines = List<Text>(), replies = ""
  while model.distance() > 0 {
    word = plain.compass[model.best_way()]
    lines.push("GO {word}")
    replies.add(model.go(word))
  }

  (lines.join("\n"), replies)
}

// The same lines, for a trial that has just begun and has no model.
pub fn route_of(trial: Int) -> Text {
  (condition, degrees) = turn_of(trial)
  var model = Model(send_as_lab("MAPS {trial}").lines()[1..].join("\n"), condition, degrees)
  shortest_walk(edit model).0
}

// Returns what the walker is sent after their last step.
pub fn walk_to_end(edit model: Model) -> Text {
  (lines, replies) = shortest_walk(edit model)
  told = send("walker", lines)
  expect told.starts_with(replies)
  told[replies.size..]
}

pub fn arrive(take model: Model, ending: Str) {
  expect walk_to_end(edit model) == ending
  expect receive("guide") == ending
}

// However the relay has failed them, nobody has left, and the pair can join again and finish.
pub fn expect_to_finish(codes: Codes, rounds: Int) {
  wait(2s)
  hang_up_both()
  _ = send("guide", "JOIN {codes.guide}")
  _ = send("walker", "JOIN {codes.walker}")
  last = ask_lab("TRIALS").size
  expect send("walker", route_of(last)).ends_with(last_ending)
  expect progress(1) == "{rounds},finished"
  for trial in 1..=last {
    expect turn_of(trial) == turn_of(1)
    expect outcome_of(trial) == if rounds <= trial < last { "interrupted" } else { "arrived" }
  }
}

// ## The records

// `pair` is the cells of `pair_columns`, which by default are a walk-in pair's.
pub fn expect_records(model: Model, trial: Int, outcome: Str, pair: Str = ",1,,,0") {
  expect untimed_transcript(trial) == model.transcript.map(line => copy line.row)
  row = trial_row(trial)
  expect row.pick("condition,degrees,outcome") == "{model.condition},{model.degrees},{outcome}"
  expect row.pick(measure_columns) == model.measures()
  expect row.pick(pair_columns) == pair
}
