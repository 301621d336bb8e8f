// A participant who joins again, or stays away.
import tasks
import server/scenarios { close, power_loss, send_sigterm, set_disk_fault, start, wait }
import ../plain_rounds { closed }
import ./client { is_refused, receive, send, with_server }
import ./pairs {
  arrive, briefing, expect_over, expect_records, expect_say, hang_up_both, join_round, last_ending,
  next_round, round_ending, step_closer, waiting, walk_to_end,
}
import ./researcher { ask_lab, book, outcome_of, pair_columns, progress, send_as_lab, trial_row }

with scenarios

// ## Replacing a connection

const replaced = "ERR replaced Your code has been used on another connection.\n{closed}"

test "a second connection takes a participant's place in a round, and their partner isn't told" {
  with_server(() => {
    codes = book("p01 p02 1")
    var model = join_round(codes, 1, "1 of 1"), heard = ""
    for i in 0..20 {
      expect send("guide", "SAY north {i}") == "OK\n"
      heard.add("HEARD {model.say("guide", "north {i}")}\n")
    }

    expect receive("walker") == heard
    step_closer(edit model)
    for (new, earlier) in [("spare", "walker"), ("walker", "spare")] {
      expect send(new, "JOIN {codes.walker}") == briefing("walker", 1, "1 of 1", model) + heard
      expect receive(earlier) == replaced
    }

    expect_records(model, 1, "running", "1,1,p01,p02,2")
    arrive(model, last_ending)
  })
}

test "taking a participant's place between rounds makes them ready, and is no rejoin" {
  with_server(() => {
    codes = book("p01 p02 2")
    expect send("spare", "JOIN {codes.guide}") == waiting
    arrive(join_round(codes, 1, "1 of 2"), round_ending)
    expect receive("spare") == replaced

    expect send("spare", "JOIN {codes.guide}") == waiting
    expect receive("guide") == replaced
    expect send("walker", "NEXT").starts_with("OK\nSTART walker in trial 2\n")
    expect receive("spare").starts_with("START guide in trial 2\n")
    for round in 1..=2 {
      expect trial_row(round).pick(pair_columns) == "1,{round},p01,p02,0"
    }
  })
}

test "a line from a connection that's being replaced does nothing" {
  line = each("SAY hello", "GO back", "QUIT")
  with_server(() => {
    codes = book("p01 p02 1")
    model = join_round(codes, 1, "1 of 1")
    set_disk_fault(:slow(300ms))
    _ = send("spare", "JOIN {codes.walker}", 10ms)
    told = send("walker", line, 5s) + receive("walker")
    expect told == if line == "QUIT" { "BYE\n{closed}" } else { replaced }
    expect_records(model, 1, "running", "1,1,p01,p02,1")
  })
}

test "when each code is used on several connections at once, one of each stays" {
  with_server(() => {
    codes = book("p01 p02 1")
    _ = simulate(only: [], () => tasks.map_index(6, i => {
      send("caller-{i}", "JOIN {if i < 3 { codes.guide } else { codes.walker }}", 0s)
    }))

    wait(1s)
    stays = List.filled_by(6, i => not receive("caller-{i}").ends_with(replaced))
    expect stays.chunks(3).all(three => three.count(has_stayed => has_stayed) == 1)
    expect ask_lab("TRIALS").size == 1 and outcome_of(1) == "running"
  })
}

// ## Absences

test "a participant who hangs up can come back to their round, and their partner carries on" {
  with_server(() => {
    codes = book("p01 p02 1")
    var model = join_round(codes, 1, "1 of 1")
    expect_say(edit model, "guide", "one")
    expect_say(edit model, "walker", "mine")
    step_closer(edit model)
    close("walker")
    expect send("guide", "SAY two") == "OK\n"
    _ = model.say("guide", "two")
    wait(4m)
    expect send("walker", "JOIN {codes.walker}")
      == briefing("walker", 1, "1 of 1", model) + "HEARD one\nHEARD two\n"

    expect send("spare", "JOIN {codes.guide}")
      == briefing("guide", 1, "1 of 1", model) + "HEARD mine\n"
    expect receive("guide") == replaced
    wait(6m)
    expect walk_to_end(edit model) == last_ending and receive("spare") == last_ending
    expect_records(model, 1, "arrived", "1,1,p01,p02,2")
    expect model.measures() == "12,0,0,0,3,0,0,0" and model.transcript.size == 15
  })
}

test "if both stay away, the round is put down to the one who went first" {
  (first, second) = each(("walker", "guide"), ("guide", "walker"))
  is_saved_late = each(false, true)
  with_server(() => {
    codes = book("p01 p02 3")
    _ = join_round(codes, 1, "1 of 3")
    close(first)
    wait(2m)
    close(second)
    wait(2m)
    expect outcome_of(1) == "running"
    if is_saved_late {
      set_disk_fault(:full)
      wait(4m)
      set_disk_fault(:ok)
    }

    wait(2m)
    expect outcome_of(1) == "{first}_left"
    expect progress(1) == "0,abandoned"
    expect_over(codes)
  })
}

test "a guide who is away when the walker arrives hasn't left" {
  with_server(() => {
    codes = book("p01 p02 3")
    var model = join_round(codes, 1, "1 of 3")
    close("guide")
    wait(1m)
    expect walk_to_end(edit model) == round_ending
    wait(each(1m, 10m))
    expect progress(1) == "1,begun"
    expect send("guide", "JOIN {codes.guide}") == waiting

    // Nor does that absence end the next round.
    _ = next_round(2, "2 of 3")
    wait(6m)
    expect outcome_of(2) == "running"
  })
}

test "each absence may last five minutes, and no longer" {
  with_server(() => {
    codes = book("p01 p02 2")
    _ = join_round(codes, 1, "1 of 2")
    close("guide")
    wait(299s)
    expect send("guide", "JOIN {codes.guide}").starts_with("START guide in trial 1\n")
    close("guide")
    wait(298s)
    expect receive("walker") == ""
    wait(500ms)
    expect receive("walker") == "END guide_left\n{closed}"
  })
}

test "QUIT or an hour's silence in a round abandons the booking at once" {
  with_server(() => {
    _ = join_round(book("p01 p02 2"), 1, "1 of 2")
    if each(true, false) {
      _ = send("guide", "QUIT", 0s)
      close("guide")
    } else {
      wait(59m)
      _ = send("walker", "MAP")
      wait(2m)
    }

    expect receive("walker") == "END guide_left\n{closed}"
    expect progress(1) == "0,abandoned"
  })
}

test "one who quits while their partner is away is the one who left" {
  with_server(() => {
    codes = book("p01 p02 2")
    _ = join_round(codes, 1, "1 of 2")
    close("walker")
    wait(2m)
    expect send("guide", "QUIT") == "BYE\n{closed}"
    expect outcome_of(1) == "guide_left" and progress(1) == "0,abandoned"
    expect_over(codes)
    expect is_refused(send_as_lab("CANCEL 1"), "over")
  })
}

test "a stop while both are away interrupts their round, however long it lasts" {
  with_server(() => {
    codes = book("p01 p02 2")
    _ = join_round(codes, 1, "1 of 2")
    hang_up_both()
    wait(1m)
    if each(true, false) { power_loss() } else { send_sigterm() }
    wait(10m)
    start([])
    expect outcome_of(1) == "interrupted"
    _ = join_round(codes, 2, "1 of 2")
  })
}
