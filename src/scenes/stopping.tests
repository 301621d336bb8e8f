// Shutdowns and crashes.
import server/scenarios { checkpoint, power_loss, send_sigterm, set_disk_fault, start }
import ../plain
import ../plain_rounds { closed }
import ./client { begin_line, fall_behind, receive, send, with_server }
import ./pairs {
  arrive, begin_trial, hang_up_both, join_round, last_ending, next_round, pair_up, round_ending,
  sent_away, walk_until,
}
import ./researcher { ask_lab, book, outcome_of, progress, tally, transcript, trial_row, turn_of }

with scenarios

// ## Shutdowns

test "a shutdown tells both of a pair, and doesn't wait for them" {
  with_server(() => {
    _ = pair_up()
    since = checkpoint()
    send_sigterm()
    expect since.exit_codes() == [0]
    expect checkpoint().at - since.at < 1_000
    for name in ["guide", "walker"] { expect receive(name) == sent_away }
  })
}

test "a shutdown tells everyone, even if the disk is full or their trial hasn't begun" {
  with_server(() => {
    _ = pair_up()
    _ = send("next", "JOIN")
    if each(true, false) { set_disk_fault(:full) }
    send_sigterm()
    for name in ["guide", "walker", "next"] { expect receive(name) == sent_away }
  })
}

test "a shutdown tells a volunteer who is partway through a line" {
  with_server(() => {
    _ = pair_up()
    begin_line("guide", "SAY ha")
    fall_behind("walker")
    send_sigterm()
    for name in ["guide", "walker"] { expect receive(name) == sent_away }
  })
}

// Begins the first trial, and returns the word for the one step that's left.
fn walk_to_last_step() -> Text {
  var model = begin_trial(1)
  walk_until(edit model, distance: 1)

  plain.compass[model.best_way()]
}

test "a pair that arrives just as the relay stops is told that they arrived" {
  with_server(() => {
    last_step = walk_to_last_step()
    set_disk_fault(:slow(500ms))
    _ = send("walker", "GO {last_step}", 10ms)
    send_sigterm()
    told = receive("guide")
    set_disk_fault(:ok)
    start([])
    expect outcome_of(1) == "arrived"
    expect told == last_ending
  })
}

test "whatever is being saved as the relay stops, the partner is told what the record says" {
  (actor, partner) = each(("guide", "walker"), ("walker", "guide"))
  line = each("SAY hello", "SAY hello\nSAY again", "SAY hello\nQUIT", "QUIT", "GO back", "GO _")
  delay = each(1ms, 100ms, 500ms)
  with_server(() => {
    last_step = walk_to_last_step()
    set_disk_fault(:slow(delay), optional: true)
    _ = send(actor, line.replace("_", last_step), 10ms)
    send_sigterm()
    told = receive(partner)
    set_disk_fault(:ok)
    start([])

    messages = transcript(1).filter(row => row.cell("action") == "say")
    expect told
      == messages.map(row => "HEARD {row.cell("received")}\n").join("")
        + "END {outcome_of(1)}\n{closed}"
  })
}

test "a guide whose trial begins just as the relay stops is still briefed" {
  with_server(() => {
    _ = send("guide", "JOIN")
    set_disk_fault(:slow(500ms))
    _ = send("walker", "JOIN", 10ms)
    send_sigterm()
    told = receive("guide")
    expect told.starts_with("START guide in trial 1\n")
      and told.ends_with("\nEND interrupted\n{closed}")
  })
}

test "a round that a shutdown interrupts is repeated, with the same turn" {
  with_server(() => {
    codes = book("p01 p02 2")
    for trial in 1..=5 {
      _ = join_round(codes, trial, "1 of 2")
      expect turn_of(trial) == turn_of(1)
      send_sigterm()
      for name in ["guide", "walker"] { expect receive(name) == sent_away }
      hang_up_both()
      start([])
      expect progress(1) == "0,begun"
    }
  })
}

// ## Crashes

test "a caller who was waiting at a crash is paired with nobody" {
  with_server(() => {
    _ = send("early", "JOIN")
    power_loss()
    start([])
    expect pair_up().0.starts_with("START guide in trial 1\n")
  })
}

test "a stop or a crash isn't blamed on the volunteers" {
  with_server(() => {
    _ = pair_up()
    if each(true, false) { power_loss() } else { send_sigterm() }
    start([])
    expect outcome_of(1) == "interrupted"
    expect trial_row(1).cell("duration_ms") == ""
  })
}

test "a round that a crash interrupts is repeated, and its pair still counts once" {
  with_server(() => {
    codes = book("p01 p02 2")
    arrive(join_round(codes, 1, "1 of 2"), round_ending)
    _ = next_round(2, "2 of 2")
    if each(true, false) { scenarios.kill() } else { power_loss() }
    hang_up_both()
    start([])
    expect outcome_of(2) == "interrupted"
    expect ask_lab("BOOKINGS").map(row => copy row.text)
      == ["1,p01,p02,{codes.guide},{codes.walker},2,1,begun"]

    arrive(join_round(codes, 3, "2 of 2"), last_ending)
    expect turn_of(3) == turn_of(1)
    expect tally("REPORT").get(turn_of(1).0) == (1, 2)
    expect tally("REPORT 2").get(turn_of(1).0) == (1, 1)
  })
}
