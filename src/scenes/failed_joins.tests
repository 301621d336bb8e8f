// A participant who comes back while the relay can't save.
import server/scenarios { close, set_disk_fault, wait }
import ../plain_rounds { closed }
import ./client { is_refused, receive, send, with_server }
import ./pairs { fail_to_join, join_round, sent_away, waiting }
import ./researcher { book, outcome_of, pair_columns, progress, trial_row, turn_of }

with scenarios

test "a participant whose return can't be saved hasn't left, and their round is repeated" {
  (away, partner) = each(("walker", "guide"), ("guide", "walker"))
  with_server(() => {
    (codes, others) = (book("p01 p02 3"), book("p03 p04 3"))
    _ = join_round(codes, 1, "1 of 3")
    for (name, code) in [("p03", others.guide), ("p04", others.walker)] {
      _ = send(name, "JOIN {code}")
    }

    close(away)
    close("p04")
    gone_at = Clock.now()
    wait(235s)
    set_disk_fault(:full)
    wait(5s)
    expect is_refused(send("spare", "JOIN {codes.of(away)}"), "down")
    wait(gone_at + 305s - Clock.now())
    set_disk_fault(:ok)
    wait(1s)

    expect receive(partner) == sent_away
    expect outcome_of(1) == "interrupted" and trial_row(1).pick(pair_columns) == "1,1,p01,p02,0"
    expect (progress(1), progress(2)) == ("0,begun", "0,abandoned")
    expect outcome_of(2) == "walker_left"

    expect send(away, "JOIN {codes.of(away)}") == waiting
    expect send(partner, "JOIN {codes.of(partner)}")
      .starts_with("START {partner} in trial 3\nINFO Round 1 of 3.\n")
    expect turn_of(3) == turn_of(1)
  })
}

test "a return that couldn't be saved can be tried again, and excuses no later absence" {
  with_server(() => {
    codes = book("p01 p02 3")
    _ = join_round(codes, 1, "1 of 3")
    close("walker")
    wait(1m)
    fail_to_join(codes.walker)
    wait(1m)
    expect send("walker", "JOIN {codes.walker}").starts_with("START walker in trial 1\n")
    wait(1m)
    close("walker")
    wait(4m)
    expect outcome_of(1) == "running" and trial_row(1).pick(pair_columns) == "1,1,p01,p02,1"
    wait(1m)
    expect receive("guide") == "END walker_left\n{closed}"
  })
}

test "whenever saving fails, an absence counts as leaving unless a JOIN came in time" {
  fault = each(scenarios.DiskFault.full, :error)
  (is_hang_up_saved, delay, outcome) = each(
    (true, 1s, "interrupted"),
    (true, 299s, "interrupted"),
    (true, 301s, "walker_left"),
    (false, 0s, "interrupted"),
    (false, 10m, "interrupted"),  // Their five minutes haven't begun.
  )
  outage = each(0s, 6m)
  with_server(() => {
    (codes, others) = (book("p01 p02 3"), book("p03 p04 3"))
    _ = join_round(codes, 1, "1 of 3")
    if not is_hang_up_saved { set_disk_fault(fault) }
    close("walker")
    if is_hang_up_saved {
      wait(100ms)
      set_disk_fault(fault)
    }

    wait(delay)
    expect send("early", "JOIN {codes.walker}").starts_with("ERR ")
    wait(outage)
    expect send("late", "JOIN {codes.walker}").starts_with("ERR ")
    set_disk_fault(:ok)

    // Anyone's JOIN can be the change that ends an absence.
    expect send("p03", "JOIN {others.guide}") == waiting
    wait(6m)
    expect receive("guide") == "END {outcome}\n{closed}"
  })
}

test "whatever fails as a participant comes back, one who is told so isn't recorded as leaving" {
  set_time_limit(120s)
  delay = each(1m, 299_990ms)
  with_server(() => {
    codes = book("p01 p02 1")
    _ = join_round(codes, 1, "1 of 1")
    close("walker")
    wait(delay)
    reply = simulate(() => send("walker", "JOIN {codes.walker}"))
    wait(6m)
    if is_refused(reply, "down") or is_refused(reply, "unsure") {
      expect outcome_of(1) == "interrupted"
    }
  })
}

test "of two who are away, one's failed return doesn't excuse the other" {
  (returner, outcome) = each(("walker", "interrupted"), ("guide", "walker_left"))
  with_server(() => {
    codes = book("p01 p02 3")
    _ = join_round(codes, 1, "1 of 3")
    close("walker")
    wait(1m)
    close("guide")
    wait(1m)
    fail_to_join(codes.of(returner))
    wait(6m)
    expect outcome_of(1) == outcome
  })
}

// Closing with a line unread resets the connection, which is how a lost network ends one too.
fn break_walkers_connection() {
  expect send("guide", "SAY unread") == "OK\n"
  close("walker")
}

test "a JOIN that fails to replace a connection counts only if that turns out to have been lost" {
  (has_spoken, is_lost) = (each(false, true), each(false, true))
  with_server(() => {
    codes = book("p01 p02 3")
    _ = join_round(codes, 1, "1 of 3")
    fail_to_join(codes.walker)
    wait(2m)
    if has_spoken { expect send("walker", "MAP").starts_with("MAP") }
    if is_lost { break_walkers_connection() } else { close("walker") }
    wait(6m)
    expect outcome_of(1) == if is_lost and not has_spoken { "interrupted" } else { "walker_left" }
  })
}

test "a failed JOIN still counts if the old connection's next line is too long to read" {
  with_server(() => {
    codes = book("p01 p02 3")
    _ = join_round(codes, 1, "1 of 3")
    fail_to_join(codes.walker)
    expect is_refused(send("walker", "x".repeat(2_000)), "long")
    expect send("walker", "MAP").starts_with("MAP")
    close("walker")
    wait(6m)
    expect outcome_of(1) == "interrupted"
  })
}

test "a JOIN that fails slowly counts, whether the hang-up is read before or after the failure" {
  last_lines = each("", "SAY hello", "SAY hello\nSAY hello\nSAY hello")
  with_server(() => {
    codes = book("p01 p02 3")
    _ = join_round(codes, 1, "1 of 3")
    set_disk_fault(:slow(2s))
    if last_lines != "" { _ = send("walker", last_lines, 10ms) }
    _ = send("spare", "JOIN {codes.walker}", 10ms)
    close("walker")
    set_disk_fault(:error)
    reply = receive("spare", patience: 10s)
    expect is_refused(reply, "down") or is_refused(reply, "unsure")
    set_disk_fault(:ok)
    wait(6m)
    expect outcome_of(1) == "interrupted"
  })
}

// The line is answered before the JOIN has failed, so this needs the JOIN noted before it's saved.
test "a JOIN that crosses with the old connection's line counts, even if that then closes cleanly" {
  with_server(() => {
    codes = book("p01 p02 3")
    _ = join_round(codes, 1, "1 of 3")
    set_disk_fault(:slow(2s))
    expect send("walker", "SAY hello", 10ms) == ""
    expect send("spare", "JOIN {codes.walker}", 10ms) == ""
    set_disk_fault(:error)
    for name in ["walker", "spare"] { expect is_refused(receive(name, patience: 10s), "unsure") }

    set_disk_fault(:ok)
    close("walker")
    wait(6m)
    expect outcome_of(1) == "interrupted"
  })
}

test "a JOIN that comes in time counts, even if its save fails only after the five minutes" {
  with_server(() => {
    codes = book("p01 p02 3")
    _ = join_round(codes, 1, "1 of 3")
    close("walker")
    wait(299s)
    set_disk_fault(:slow(3s))
    expect send("walker", "JOIN {codes.walker}", 10ms) == ""
    set_disk_fault(:error)
    expect is_refused(receive("walker", patience: 4s), "unsure")
    set_disk_fault(:ok)
    wait(5s)
    expect receive("guide") == sent_away
  })
}
