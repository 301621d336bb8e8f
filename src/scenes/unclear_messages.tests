// The messages that the relay refuses, since it might misread them.
import tasks
import server/scenarios { set_disk_fault, wait }
import ../plain_rounds { closed }
import ./client { is_refused, receive, send, with_server }
import ./pairs {
  begin_trial, expect_go, expect_records, expect_say, idle_moves, in_each_condition, pair_up,
  step_closer, unclear_reply, walk_to_building,
}
import ./researcher { measure_columns, outcome_of, transcript, trial_row }

with scenarios

// Whoever writes one, the reply is the same, the partner gets nothing and the records stay empty.
fn expect_unclear_in_each_condition(messages: [Str]) {
  in_each_condition((model, number) => {
    for (writer, partner) in [("guide", "walker"), ("walker", "guide")] {
      for message in messages {
        reply = send(writer, "SAY {message}")
        expect receive(partner) == ""
        expect reply == unclear_reply
      }
    }

    expect_records(model, number, "running")
  })
}

test "words that may not name a row or a column are refused" {
  expect_unclear_in_each_condition([
    "Go east, then follow this row 2 steps",
    "Go down THAT column a bit",
    "which column I am in",
    "the same\trow 4",
  ])
}

test "a range of rows or columns is refused" {
  expect_unclear_in_each_condition(["Take row 3-5", "Take column C-E"])
}

test "a right that may mean yes is refused" {
  expect_unclear_in_each_condition([
    "That's right, now go left",
    "That’s right",
    "thats right",
    "all right",
    "Is that right?",
    "You're right",
  ])
}

test "the rewordings that a refusal suggests are accepted" {
  with_server(() => {
    _ = pair_up()
    expect send("guide", "SAY {unclear_reply.trim()}") == "OK\n"
  })
}

test "a refused message is no recovery message" {
  with_server(() => {
    var model = begin_trial(1)
    building = walk_to_building(edit model)
    steps = model.transcript.size
    expect_go(edit model, building)
    expect send("guide", "SAY all right") == unclear_reply
    expect_say(edit model, "guide", "try again")
    step_closer(edit model)

    expect transcript(1)[steps..].map(row => row.cell("action")) == ["bump", "say", "step"]
    expect trial_row(1).pick(measure_columns) == "{steps + 1},0,1,1,1,1,1,0"
    expect_records(model, 1, "running")
  })
}

test "a refused message doesn't use up a trial's last action" {
  with_server(() => {
    _ = pair_up()
    _ = send("walker", idle_moves(1_998) + "SAY lost")
    wait(2m)
    expect receive("guide") == "HEARD lost\n"
    _ = receive("walker")

    expect send("guide", "SAY all right") == unclear_reply
    expect outcome_of(1) == "running"
    expect send("guide", "SAY yes") == "OK\nEND exhausted\n{closed}"
    expect receive("walker") == "HEARD yes\nEND exhausted\n{closed}"
  })
}

test "a message is refused as unclear even before the trial, or while the disk is full" {
  with_server(() => {
    _ = send("guide", "JOIN")
    expect send("guide", "SAY all right") == unclear_reply
    _ = send("walker", "JOIN")
    _ = receive("guide")
    set_disk_fault(:full)
    expect is_refused(send("guide", "SAY hello"), "down")
    expect send("guide", "SAY all right") == unclear_reply
  })
}

test "when both talk at once, each hears just what was accepted from the other" {
  with_server(() => {
    _ = pair_up()
    burst = "SAY one\nSAY all right\nSAY two\nSAY row 3-5"
    replies = simulate(
      only: [],
      () => tasks.map(["guide", "walker"], name => send(name, burst) + receive(name)),
    )
    for reply in replies {
      expect reply.lines().filter(line => line.starts_with("HEARD ")) == ["HEARD one", "HEARD two"]
      expect reply.replace("HEARD one\n", "").replace("HEARD two\n", "")
        == "OK\n{unclear_reply}".repeat(2)
    }

    expect transcript(1).size == 4
  })
}
