// Booking a pair, and joining with a code.
import tasks
import server/scenarios { power_loss, start }
import ../plain_rounds { closed }
import ./client { expect_turned_away, is_refused, receive, send, token, with_server, without_marks }
import ./pairs {
  arrive, expect_over, guides_briefing, join_round, last_ending, pair_up, waiting, walkers_briefing,
}
import ./researcher { ask_lab, book, bookings_header, progress, send_as_lab, sign_in }

with scenarios

// ## Booking

test "the lab books pairs, and each participant only once" {
  with_server(() => {
    expect send_as_lab("BOOKINGS") == "OK 1\n{bookings_header}\n"

    reply = send_as_lab("BOOK p01 p02 2")
    first = ask_lab("BOOKINGS")[0]
    expect first.text == "1,p01,p02,{first.pick("guide_code,walker_code")},2,0,booked"
    expect reply == "OK 2\n{bookings_header}\n{first.text}\n"
    for details in ["P01 p03 2", "p03 P03 2", "p03 P01 2", "P02 p03 2"] {
      expect is_refused(send_as_lab("BOOK {details}"), "taken")
    }

    for details in ["p03 p04 0", "p03 p04 21", "3p p04 1", "p03 p04", "p01 p01 0"] {
      expect is_refused(send_as_lab("BOOK {details}"), "booking")
    }

    second = ask_lab("BOOK p03 p04 20")[0]
    expect second.text.starts_with("2,p03,p04,") and second.text.ends_with(",20,0,booked")
    expect send_as_lab("BOOKINGS") == "OK 3\n{bookings_header}\n{first.text}\n{second.text}\n"
    expect ask_lab("REPORT").all(row => row.cell("pairs") == "0")

    codes = [first, second].flat_map(row => [row.cell("guide_code"), row.cell("walker_code")])
    expect Set.of(codes).size == 4
    expect codes.all(code => code.size == 12 and code.bytes.all(byte => byte.is_letter()))
  })
}

test "the codes of 200 bookings are all different, and use every capital" {
  with_server(() => {
    codes = List
      .filled_by(200, i => book("g{i} w{i} 1"))
      .flat_map(pair => [copy pair.guide, copy pair.walker])
    expect Set.of(codes).size == 400 and codes.all(code => code.size == 12)
    expect Set.of(codes.join("").bytes) == Set.of("ABCDEFGHIJKLMNOPQRSTUVWXYZ".bytes)
  })
}

test "a volunteer can neither book nor see the codes" {
  line = each("BOOK p01 p02 2", "BOOKINGS")
  with_server(() => {
    expect is_refused(send("stranger", line), "unknown")
    _ = pair_up()
    expect is_refused(send("guide", line), "unknown")
  })
}

test "when researchers book one participant at once, just one of them does" {
  with_server(() => {
    replies = simulate(
      only: [],
      () => tasks.map_index(3, i => send("lab-{i}", "LAB {token}\nBOOK p{i} Shared 1")),
    )
    expect replies.count(reply => reply.contains("ERR taken ")) == 2
    expect ask_lab("BOOKINGS").size == 1
  })
}

test "whatever fails, a booking that was confirmed is kept" {
  with_server(() => {
    sign_in("ann")
    reply = simulate(() => send("ann", "BOOK E1 true 2"))
    power_loss()
    start([])

    // A fault may cut the reply short, and a shutdown adds its goodbye.
    if reply.starts_with("OK") {
      expect send_as_lab("BOOKINGS")
        .starts_with(without_marks(reply).trim_suffix("END interrupted\n"))
    }

    if is_refused(reply, "down") { expect ask_lab("BOOKINGS").is_empty() }
    for row in ask_lab("BOOKINGS") { expect row.text.starts_with("1,E1,true,") }
  })
}

// ## Codes

test "participants are paired as they were booked, and walk-ins with each other" {
  with_server(() => {
    (first, second) = (book("p01 p02 2"), book("p03 p04 1"))
    expect send("p02", "JOIN {first.walker}") == waiting
    expect send("early", "JOIN") == waiting
    expect send("p03", "JOIN {second.guide}") == waiting

    expect send("p04", "join {second.walker.lower_ascii()}")
      .starts_with("START walker in trial 1\nINFO Round 1 of 1.\n")
    expect receive("p03").starts_with("START guide in trial 1\nINFO Round 1 of 1.\n")
    for name in ["p02", "early"] { expect is_refused(send(name, "SAY hello"), "waiting") }
    expect (progress(1), progress(2)) == ("0,booked", "0,begun")

    expect send("p01", "JOIN {first.guide}").starts_with("START guide in trial 2\n")
    expect receive("p02").starts_with("START walker in trial 2\nINFO Round 1 of 2.\n")
    expect send("late", "JOIN").starts_with("START walker in trial 3\n{walkers_briefing}")
    expect receive("early").starts_with("START guide in trial 3\n{guides_briefing}")
  })
}

test "a code is refused unless its booking has a round left" {
  with_server(() => {
    codes = book("p01 p02 1")
    for code in ["nonsense", "p01", codes.guide[1..], "{codes.guide}A", "{codes.guide} 1"] {
      expect_turned_away("JOIN {code}", "code")
    }

    model = join_round(codes, 1, "1 of 1")
    if each(true, false) {
      arrive(model, last_ending)
      expect progress(1) == "1,finished"
    } else {
      expect send("guide", "QUIT") == "BYE\n{closed}"
      expect receive("walker") == "END guide_left\n{closed}"
      expect progress(1) == "0,abandoned"
    }

    expect_over(codes)
  })
}

test "the refusals that trials and bookings share are worded to fit both" {
  with_server(() => {
    codes = book("p01 p02 1")
    arrive(join_round(codes, 1, "1 of 1"), last_ending)
    expect send("late", "JOIN {codes.guide}") == "ERR over That trial or booking is over.\n{closed}"
    expect send("walk-in", "JOIN\nMAP") == waiting + "ERR waiting Wait for your trial to start.\n"
    expect send_as_lab("MAPS 2") == "ERR missing Nothing has that number.\n"
  })
}

test "with --booked-only, a volunteer needs a code" {
  with_server(() => {
    start(["--listen", "127.0.0.1:8090", "--data", "data", "--booked-only"])
    for line in ["JOIN", "join  ", "JOIN nonsense"] { expect_turned_away(line, "code") }

    _ = join_round(book("p01 p02 1"), 1, "1 of 1")
  })
}
