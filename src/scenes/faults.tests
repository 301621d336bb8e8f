// A full disk, a panic, and a fault at each write in turn.
import tasks
import server/scenarios { close, power_loss, set_disk_fault, start, wait }
import ../plain_rounds { closed }
import ./client {
  is_cut_off, is_refused, looks_like_hanging_up, receive, send, with_server, without_marks,
}
import ./pairs {
  arrive, begin_trial, expect_bump, expect_records, expect_to_finish, hang_up_both, join_round,
  pair_up, round_ending, sent_away, walk_to_building, walk_until,
}
import ./researcher { ask_lab, book, outcome_of, transcript, untimed_transcript }

with scenarios

// ## A full disk

test "a message that can't be saved isn't relayed" {
  with_server(() => {
    _ = pair_up()
    set_disk_fault(:full)
    expect is_refused(send("guide", "SAY one"), "down")
    set_disk_fault(:ok)
    expect send("guide", "SAY two") == "OK\n"
    expect receive("walker") == "HEARD two\n"
  })
}

test "a departure while the disk is full is passed on once there's room" {
  with_server(() => {
    _ = pair_up()
    set_disk_fault(:full)
    close("guide")
    wait(20s)
    set_disk_fault(:ok)
    wait(2s)
    expect receive("walker") == "END guide_left\n{closed}"
  })
}

// ## Panics

test "a panic in one connection isn't blamed on its volunteer" {
  with_server(() => {
    _ = pair_up()
    reply = simulate(only: [:task_panic], () => send("guide", "SAY hello"))
    is_cut =
      is_cut_off(reply + receive("guide")) or is_cut_off(receive("walker") + receive("walker"))
    expect outcome_of(1) == if is_cut { "interrupted" } else { "running" }
  })
}

test "a panic in one participant's connection interrupts their round, which is repeated" {
  with_server(() => {
    codes = book("p01 p02 2")
    _ = join_round(codes, 1, "1 of 2")
    reply = simulate(only: [:task_panic], () => send("guide", "MAP"))

    // Either connection may be the one that panics, or both may.
    ends = [reply + receive("guide"), receive("walker") + receive("walker")]
    if ends.any(told => is_cut_off(told)) {
      for told in ends { expect is_cut_off(told) or told.ends_with(sent_away) }

      hang_up_both()
      _ = join_round(codes, 2, "1 of 2")
    } else {
      expect outcome_of(1) == "running"
    }
  })
}

// ## Any fault

test "whatever fails as a pair joins, neither is recorded as leaving" {
  with_server(() => {
    _ = send("guide", "JOIN")
    _ = simulate(except: [looks_like_hanging_up], () => send("walker", "JOIN"))
    wait(2s)
    for row in ask_lab("TRIALS") { expect row.cell("outcome") is "running" | "interrupted" }
  })
}

// This runs many times, with a crash, a power loss or a bad disk at each write in turn.
test "whatever fails, what was confirmed or relayed is in the transcript" {
  with_server(() => {
    var model = begin_trial(1)
    building = walk_to_building(edit model)
    (guides, walkers) = simulate(
      () => tasks.all(() => send("guide", "SAY hello"), () => send("walker", "GO {building}"))
    )

    rows = untimed_transcript(1)
    if guides.contains("OK") or walkers.contains("HEARD") {
      expect rows.has("guide,say,hello,hello,")
    }

    if walkers.contains("BLOCKED") { expect rows.has("walker,bump,{building},,") }
    expect Set.of(rows).size == rows.size
  })
}

// This runs many times, with a crash, a power loss or a bad disk at each write in turn.
test "whatever fails, a confirmed step or arrival is kept, and the score fits the transcript" {
  set_time_limit(120s)
  with_server(() => {
    var model = begin_trial(1)
    walk_until(edit model, distance: 2)

    // The message is a recovery message only if it's saved between the bump and the step.
    expect_bump(edit model)
    var ahead = copy model, lines = List<Text>()
    while ahead.distance() > 0 {
      word = ahead.words_for(ahead.best_way())[2]
      _ = ahead.go(word)
      lines.push("GO {word}")
    }

    (to_guide, to_walker) = simulate(
      except: [looks_like_hanging_up],
      () => tasks.all(() => send("guide", "SAY north"), () => send("walker", lines.join("\n"))),
    )

    // A bad disk can hold up a reply or a hang-up.
    guides = without_marks(to_guide + receive("guide"))
    walkers = without_marks(to_walker + receive("walker"))
    power_loss()
    start([])

    // The model does what the transcript says was done, which has to include all that was
    // confirmed.
    var replies = List<Text>()
    for row in transcript(1)[model.transcript.size..] {
      replies.push(match row.pick("role,action")[..] {
        "guide,say" => "HEARD {model.say("guide", "north")}"
        "walker,step" | "walker,bump" => model.go(row.cell("sent")).trim()
        else => panic("nobody did that")
      })
    }

    expect Set.of(replies).size == replies.size
    outcome = outcome_of(1)
    expect_records(model, 1, outcome)
    for line in walkers.lines() {
      if not (line.starts_with("ERR ") or line.starts_with("END ")) { expect replies.has(line) }
    }

    if guides.contains("OK") { expect replies.any(reply => reply.starts_with("HEARD ")) }

    expect outcome == if model.distance() == 0 { "arrived" } else { "interrupted" }
    for line in (guides + walkers).lines() {
      if line.starts_with("END ") { expect line == "END {outcome}" }
    }
  })
}

test "whatever fails as a booked pair joins, they can still play their round" {
  set_time_limit(120s)
  with_server(() => {
    codes = book("p01 p02 1")
    _ = simulate(
      () => tasks.all(
        () => send("guide", "JOIN {codes.guide}"),
        () => send("walker", "JOIN {codes.walker}"),
      )
    )
    expect_to_finish(codes, 1)
  })
}

test "whatever fails as a pair sends NEXT, no round is lost or played twice" {
  set_time_limit(120s)
  with_server(() => {
    codes = book("p01 p02 2")
    arrive(join_round(codes, 1, "1 of 2"), round_ending)
    _ = simulate(() => tasks.map(["guide", "walker"], name => send(name, "NEXT")))
    expect_to_finish(codes, 2)
  })
}

test "whatever fails as one comes back and the other is replaced, they can still finish" {
  set_time_limit(120s)
  with_server(() => {
    codes = book("p01 p02 1")
    _ = join_round(codes, 1, "1 of 1")
    _ = simulate(
      () => tasks.all(
        () => send("spare", "JOIN {codes.guide}"),
        () => {
          close("walker")
          send("walker", "JOIN {codes.walker}")
        },
      )
    )
    expect_to_finish(codes, 1)
  })
}
