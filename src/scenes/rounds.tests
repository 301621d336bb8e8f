// Going from one round to the next.
import tasks
import server/scenarios { close, wait }
import ../plain_rounds { closed }
import ./client { is_refused, receive, send, with_server }
import ./pairs {
  arrive, expect_over, expect_records, expect_say, expect_start, hang_up_both, idle_moves,
  join_round, last_ending, next_round, round_ending, waiting,
}
import ./researcher { ask_lab, book, pair_columns, progress, trial_row, turn_of }

with scenarios

test "the next round starts when both are ready, and the last one finishes the booking" {
  with_server(() => {
    codes = book("p01 p02 2")
    first = join_round(codes, 1, "1 of 2")
    arrive(first, round_ending)
    for line in ["GO north", "SAY hello", "MAP"] {
      expect is_refused(send("walker", line), "waiting")
    }

    expect send("guide", "NEXT\nNEXT\nQUIT") == "OK\nOK\nBYE\n{closed}"
    expect send("walker", "NEXT") == "OK\n"
    expect progress(1) == "1,begun"

    close("guide")
    guides = send("guide", "JOIN {codes.guide}")
    second = expect_start(guides, receive("walker"), 2, "2 of 2")
    expect second.guides_map != first.guides_map
    arrive(second, last_ending)

    expect turn_of(2) == turn_of(1)
    for round in 1..=2 {
      expect trial_row(round).pick(pair_columns) == "1,{round},p01,p02,0"
    }

    expect progress(1) == "2,finished"
    expect_over(codes)
  })
}

test "NEXT is only for a participant who isn't in a round" {
  with_server(() => {
    codes = book("p01 p02 2")
    _ = send("walk-in", "JOIN")
    expect is_refused(send("walk-in", "NEXT"), "unknown")
    expect send("guide", "JOIN {codes.guide}\nNEXT") == waiting + "OK\n"
    walkers = send("walker", "JOIN {codes.walker}")
    model = expect_start(receive("guide"), walkers, 1, "1 of 2")
    expect is_refused(send("guide", "NEXT"), "unknown")

    // Neither of the guide's counts for the second round.
    arrive(model, round_ending)
    expect send("walker", "NEXT") == "OK\n"
    for line in ["GO north", "GO up", "SAY all right", "SAY hello", "MAP", "NEXT 2", "JOIN"] {
      expect send("guide", line) == send("walk-in", line)
    }
  })
}

test "when both send NEXT at once, and again, one round starts" {
  with_server(() => {
    arrive(join_round(book("p01 p02 3"), 1, "1 of 3"), round_ending)
    replies = simulate(
      only: [],
      () => tasks.map(["guide", "walker"], name => send(name, "NEXT\nNEXT") + receive(name)),
    )
    for reply in replies {
      (before, after) = reply.cut_text("START ")
      expect reply.count("INFO Round 2 of 3.\n") == 1
      expect before == if (after else "").contains("ERR unknown") { "OK\n" } else { "OK\nOK\n" }
    }

    expect ask_lab("TRIALS").size == 2
  })
}

test "an exhausted round is played, and the next has its own moves and messages" {
  with_server(() => {
    _ = join_round(book("p01 p02 2"), 1, "1 of 2")
    _ = send("walker", idle_moves(1_999) + "SAY lost")
    wait(2m)
    expect receive("guide") == "HEARD lost\nEND exhausted\nWAIT send NEXT when ready\n"
    _ = receive("walker")
    expect progress(1) == "1,begun"

    var model = next_round(2, "2 of 2")
    expect_say(edit model, "guide", "go north")
    expect_records(model, 2, "running", "1,2,p01,p02,0")
  })
}

test "a participant has 30 minutes between rounds, however quiet they were in the last" {
  with_server(() => {
    codes = book("p01 p02 2")
    model = join_round(codes, 1, "1 of 2")
    wait(each(0m, 20m, 50m))
    arrive(model, round_ending)
    wait(29m)
    expect receive("guide") == ""
    expect send("walker", "NEXT") == "OK\n"
    wait(2m)
    expect is_refused(receive("guide"), "idle")
    wait(27m)
    expect receive("walker") == ""
    wait(2m)
    expect is_refused(receive("walker"), "idle")

    hang_up_both()
    _ = join_round(codes, 2, "2 of 2")
  })
}
