// Cancelling a booking.
import tasks
import server/scenarios { close, power_loss, set_disk_fault, start, wait }
import ../plain_rounds { closed }
import ./client { fall_behind, is_refused, receive, send, with_server }
import ./pairs {
  arrive, expect_over, expect_records, expect_say, expect_to_finish, idle_moves, join_round,
  last_ending, next_round, outline, round_ending, sent_away, step_closer, waiting, walk_to_end,
}
import ./researcher {
  ask_lab, book, bookings_header, cancel, outcome_of, pair_columns, progress, send_as_lab, sign_in,
  tally, trial_row, turn_of,
}

with scenarios

// ## The booking, its IDs and its codes

test "cancelling frees a booking's IDs just once, and never its number or its codes" {
  with_server(() => {
    slip = book("p01 p20 6")
    row = "1,p01,p20,{slip.guide},{slip.walker},6,0,cancelled"
    expect send_as_lab("CANCEL 1") == "OK 2\n{bookings_header}\n{row}\n"

    codes = book("P01 p02 6")
    expect Set.of([slip.guide, slip.walker, codes.guide, codes.walker]).size == 4
    expect send_as_lab("cancel 1") == "OK 2\n{bookings_header}\n{row}\n"
    expect is_refused(send_as_lab("BOOK p01 p03 6"), "taken")
    expect ask_lab("BOOKINGS").map(listed => copy listed.text)
      == [row, "2,P01,p02,{codes.guide},{codes.walker},6,0,booked"]

    expect_over(slip)
    _ = join_round(codes, 1, "1 of 6")
    expect trial_row(1).pick(pair_columns) == "2,1,P01,p02,0"
  })
}

test "only the lab can cancel, and only a booking that isn't over" {
  with_server(() => {
    arrive(join_round(book("p01 p02 1"), 1, "1 of 1"), last_ending)
    _ = join_round(book("p03 p04 1"), 2, "1 of 1")
    _ = send("guide", "QUIT")
    codes = book("p05 p06 1")
    before = ask_lab("BOOKINGS")
    expect [1, 2, 3].map(number => progress(number)) == ["1,finished", "0,abandoned", "0,booked"]

    for number in 1..=2 { expect is_refused(send_as_lab("CANCEL {number}"), "over") }

    for rest in [" 4", " 0", " x", " 3 3", "", " -3", " +3", " p05", " 99999999999999999999"] {
      expect send_as_lab("CANCEL{rest}") == "ERR missing Nothing has that number.\n"
    }

    expect send("p05", "JOIN {codes.guide}") == waiting
    for name in ["p05", "stranger"] { expect is_refused(send(name, "CANCEL 3"), "unknown") }

    for id in ["p01", "p04"] { expect is_refused(send_as_lab("BOOK {id} p07 1"), "taken") }

    expect ask_lab("BOOKINGS") == before
  })
}

test "a booking stays cancelled after a restart, and its IDs stay free" {
  with_server(() => {
    first = book("p01 p02 1")
    expect cancel(1) == "0,cancelled"
    scenarios.kill()
    start([])
    expect progress(1) == "0,cancelled"
    expect_over(first)

    second = book("p02 p01 1")
    start([])
    expect (progress(1), progress(2)) == ("0,cancelled", "0,booked")
    _ = join_round(second, 1, "1 of 1")
    expect trial_row(1).pick(pair_columns) == "2,1,p02,p01,0"
  })
}

const taken = "ERR taken Use two different IDs that aren't booked and haven't played.\n"

test "cancelling frees the IDs only of a booking that never had a trial" {
  with_server(() => {
    _ = join_round(book("p01 p02 3"), 1, "1 of 3")
    expect cancel(1) == "0,cancelled"
    for _ in 0..2 {
      for details in ["p03 p01 1", "P02 p04 1"] { expect send_as_lab("BOOK {details}") == taken }

      scenarios.kill()
      start([])
    }

    expect send("p03", "JOIN {book("p03 p04 1").guide}") == waiting
    expect cancel(2) == "0,cancelled"
    expect ask_lab("BOOK p04 p03 1").map(row => row.pick("booking,guide,walker")) == ["3,p04,p03"]
  })
}

// A random code begins that way too, in about one booking of 340.
test "a booking's row is quoted if a cell begins with ID, and reads the same" {
  with_server(() => {
    codes = book("ID1 p02 1")
    expect ask_lab("CANCEL 1")[0].text.starts_with(`"1","ID1","p02",`)
    expect progress(1) == "0,cancelled"
    expect_over(codes)
  })
}

// ## Its participants

test "cancelling interrupts a running round for good, even while a participant is away" {
  with_server(() => {
    codes = book("p01 p02 3")
    arrive(join_round(codes, 1, "1 of 3"), round_ending)
    first = ask_lab("TRIALS")[0]
    var model = next_round(2, "2 of 3")
    expect_say(edit model, "guide", "one")
    step_closer(edit model)
    close("walker")

    expect cancel(1) == "1,cancelled"
    expect receive("guide") == sent_away
    expect_over(codes)
    expect ask_lab("TRIALS")[0] == first
    expect_records(model, 2, "interrupted", "1,2,p01,p02,0")
    expect model.measures() == "1,0,0,0,1,0,0,0"

    before = (ask_lab("TRIALS"), ask_lab("BOOKINGS"))
    wait(6m)
    expect (ask_lab("TRIALS"), ask_lab("BOOKINGS")) == before
  })
}

test "cancelling sends away its own waiting participant, and nobody else" {
  with_server(() => {
    (first, second) = (book("p01 p02 2"), book("p03 p04 2"))
    for (name, code) in [("p01", first.guide), ("p04", second.walker), ("walk-in", "")] {
      expect send(name, "JOIN {code}") == waiting
    }

    expect send("p01", "MAP") == "ERR waiting Wait for your trial to start.\n"
    expect cancel(1) == "0,cancelled"
    expect receive("p01") == sent_away
    for name in ["p04", "walk-in"] { expect receive(name) == "" }

    expect ask_lab("TRIALS").is_empty()
    expect send("p03", "JOIN {second.guide}").starts_with("START guide in trial 1\n")
    expect receive("p04").starts_with("START walker in trial 1\n")
  })
}

test "cancelling between rounds sends both away, and changes no trial" {
  with_server(() => {
    arrive(join_round(book("p01 p02 2"), 1, "1 of 2"), round_ending)
    expect send("guide", "NEXT") == "OK\n"
    before = ask_lab("TRIALS")
    expect cancel(1) == "1,cancelled"
    for name in ["guide", "walker"] { expect receive(name) == sent_away }

    expect ask_lab("TRIALS") == before and outcome_of(1) == "arrived"
  })
}

test "a participant who is behind is sent all that they missed before the cancelling" {
  has_arrived = each(false, true)
  with_server(() => {
    var model = join_round(book("p01 p02 2"), 1, "1 of 2")
    fall_behind("guide")
    _ = send("walker", idle_moves(16) + "SAY lost")
    if has_arrived { expect walk_to_end(edit model) == round_ending }
    expect cancel(1) == "{Int(has_arrived)},cancelled"
    expect send("guide", "\nNEXT\nSAY hello")
      == "ERR long That line is too long.\nHEARD lost\n"
        + (if has_arrived { round_ending } else { "" })
        + sent_away
  })
}

test "a pair that's cancelled in a round still counts, and cancelling it again stops no other" {
  with_server(() => {
    _ = join_round(book("p01 p02 2"), 1, "1 of 2")
    expect cancel(1) == "0,cancelled"
    for name in ["guide", "walker"] { expect receive(name) == sent_away }

    model = join_round(book("p03 p04 1"), 2, "1 of 1")
    expect cancel(1) == "0,cancelled"
    arrive(model, last_ending)
    expect trial_row(1).pick(pair_columns) == "1,1,p01,p02,0"
    expect trial_row(2).pick(pair_columns) == "2,1,p03,p04,0"
    expect tally("REPORT").get(turn_of(1).0) == (1, 0)
    expect tally("REPORT").get(turn_of(2).0) == (1, 1)
  })
}

// ## Races and faults

// Sends each line a moment after the last, and before the disk has saved any of them. Returns all
// that each connection is then told.
fn cross(lines: [(Str, Str)]) -> List<Text> {
  set_disk_fault(:slow(300ms))
  early = lines.map(((name, line)) => send(name, line, 10ms))
  wait(3s)
  set_disk_fault(:ok)
  List.filled_by(lines.size, i => early[i] + receive(lines[i].0))
}

test "a line that comes while the cancelling is being saved plays nothing" {
  line = each("SAY hello", "GO back", "QUIT")
  with_server(() => {
    codes = book("p01 p02 2")
    model = join_round(codes, 1, "1 of 2")
    sign_in("ann")
    told = cross([("ann", "CANCEL 1"), ("walker", line), ("spare", "JOIN {codes.guide}")])
    over = "ERR over That trial or booking is over.\n"
    expect told[0].ends_with(",0,cancelled\n")
    expect told[1] == if line == "QUIT" { "BYE\n{closed}" } else { over + sent_away }
    expect told[2] == over + closed and receive("guide") == sent_away
    expect_records(model, 1, "interrupted", "1,1,p01,p02,0")
  })
}

test "a NEXT that crosses with the cancelling leaves no round running" {
  with_server(() => {
    arrive(join_round(book("p01 p02 2"), 1, "1 of 2"), round_ending)
    _ = send("guide", "NEXT")
    sign_in("ann")
    if each(true, false) {
      expect cross([("ann", "CANCEL 1"), ("walker", "NEXT")])[1] == "OK\n{sent_away}"
      expect receive("guide") == sent_away
      expect ask_lab("TRIALS").size == 1
    } else {
      expect outline(cross([("walker", "NEXT"), ("ann", "CANCEL 1")])[0])
        == "OK\nSTART walker in trial 2\nINFO Round 2 of 2.\n{sent_away}"
      expect outline(receive("guide")) == "START guide in trial 2\nINFO Round 2 of 2.\n{sent_away}"
      expect outcome_of(2) == "interrupted"
    }

    expect progress(1) == "1,cancelled"
  })
}

test "a second researcher isn't told of a cancelling that could still be lost" {
  with_server(() => {
    _ = book("p01 p02 1")
    for name in ["ann", "bob"] { sign_in(name) }

    set_disk_fault(:slow(300ms))
    for name in ["ann", "bob"] { expect send(name, "CANCEL 1", 100ms) == "" }

    told = receive("ann")
    expect told.ends_with(",0,cancelled\n") and receive("bob") == told
  })
}

test "a cancelling that can't be saved stops nobody, and a repeated one needs no room" {
  with_server(() => {
    _ = join_round(book("p01 p02 1"), 1, "1 of 1")
    set_disk_fault(:full)
    expect is_refused(send_as_lab("CANCEL 1"), "down")
    expect receive("guide") == "" and progress(1) == "0,begun"
    set_disk_fault(:ok)
    expect cancel(1) == "0,cancelled"
    set_disk_fault(:full, optional: true)
    expect cancel(1) == "0,cancelled"
  })
}

test "whatever fails, a cancelling that was confirmed is kept, and a refused one does nothing" {
  set_time_limit(120s)
  with_server(() => {
    codes = book("p01 p02 1")
    _ = join_round(codes, 1, "1 of 1")
    for name in ["ann", "bob"] { sign_in(name) }

    replies = simulate(() => tasks.map(["ann", "bob"], name => send(name, "CANCEL 1")))
    power_loss()
    start([])

    is_cancelled = progress(1) == "0,cancelled"
    if replies.any(reply => reply.starts_with("OK")) { expect is_cancelled }
    if replies.all(reply => is_refused(reply, "down")) { expect not is_cancelled }
    expect send_as_lab("BOOK p01 p02 1") == taken
    if is_cancelled { expect_over(codes) } else { expect_to_finish(codes, 1) }
  })
}
