// The lab's tables, and who may ask for them.
import tasks
import server/scenarios { power_loss, start }
import ../plain
import ../plain_rounds { closed }
import ./client { is_refused, receive, send, token, with_server }
import ./pairs {
  arrive, begin_trial, hang_up_both, join_round, last_ending, next_round, pair_up, round_ending,
  walk_to_building,
}
import ./researcher {
  ask_lab, book, send_as_lab, sign_in, tally, transcript, turn_of, untimed_transcript,
}

with scenarios

test "results need the lab's token" {
  with_server(() => {
    expect send("stranger", "LAB {each("", "guess")}\nREPORT")
      == "ERR token That isn't one of the lab's tokens.\n{closed}"

    _ = pair_up()
    expect is_refused(send("walker", "REPORT"), "unknown")
  })
}

test "a researcher can quit" {
  with_server(() => {
    sign_in("lab")
    expect send("lab", "QUIT") == "BYE\n{closed}"
  })
}

test "each table names its columns" {
  with_server(() => {
    _ = pair_up()
    sign_in("lab")
    expect send("lab", "REPORT").lines()[1]
      == "condition,pairs,running,arrived,mean_wrong_turns,mean_extra_steps,mean_messages,"
        + "recoveries,messages_per_recovery"
    expect send("lab", "TRIALS").lines()[1]
      == "trial,condition,degrees,outcome,started,duration_ms,steps,extra_steps,bumps,wrong_turns,"
        + "messages,recoveries,recovery_messages,unrecovered_messages,booking,round,guide,walker,rejoins"
    expect send("lab", "TRANSCRIPT 1") == "OK 1\nms,role,action,sent,received,distance\n"
  })
}

// ## Balance

test "conditions stay balanced when callers join at once, and through a restart" {
  with_server(() => {
    _ = tasks.map_index(10, i => send("before-{i}", "JOIN"))
    power_loss()
    start([])
    _ = tasks.map_index(8, i => send("after-{i}", "JOIN"))
    expect ask_lab("REPORT").map(row => row.text.starts_with("{row.cell("condition")},1,"))
      == [true; 9]
  })
}

test "a pair counts once toward the balance, and in the report of each round that it played" {
  with_server(() => {
    var trial = 0
    for rounds in 1..=9 {
      codes = book("g{rounds} w{rounds} {rounds}")
      for round in 1..=rounds {
        trial += 1
        name = "{round} of {rounds}"
        model = if round == 1 { join_round(codes, trial, name) } else { next_round(trial, name) }
        expect turn_of(trial) == turn_of(trial - round + 1)
        arrive(model, if round == rounds { last_ending } else { round_ending })
      }
    }

    expect tally("REPORT").values().sorted() == List.filled_by(9, i => (1, i + 1))
    expect tally("REPORT 7").values().sorted() == List.filled(6, (0, 0)) + List.filled(3, (1, 1))
    for round in [10, 20] {
      expect tally("REPORT {round}").values() == List.filled(9, (0, 0))
    }

    for round in ["0", "21", "x", "-1", "1 2"] {
      expect is_refused(send_as_lab("REPORT {round}"), "unknown")
    }

    for i in 0..18 { _ = send("walk-in-{i}", "JOIN") }

    expect tally("REPORT").values().sorted() == List.filled_by(9, i => (2, i + 1))
    expect tally("REPORT 1").values() == List.filled(9, (2, 1))
  })
}

// ## Transcripts

test "the lab can see a trial's maps and transcript, where no message is a formula" {
  with_server(() => {
    var model = begin_trial(1)
    building = walk_to_building(edit model)
    _ = send("guide", "SAY =1+1")
    expect send("walker", "GO {building}") == "HEARD =1+1\nBLOCKED\n"
    expect untimed_transcript(1)[model.transcript.size..]
      == [`"guide","say","'=1+1","'=1+1",""`, "walker,bump,{building},,"]

    sign_in("lab")
    for number in ["0", "2", "-1", "one", "99999999999999999999"] {
      expect is_refused(send("lab", "TRANSCRIPT {number}"), "missing")
    }

    expect send("lab", "MAPS 1") == "OK 20\n" + send("guide", "MAP") + send("walker", "MAP")
  })
}

// The CSV writer takes "E1" for part of a number, and used to record that square as "'E1".
test "a move's square is recorded as it is, though a message that looks like a number is marked" {
  with_server(() => {
    var trial = 1
    while begin_trial(trial).place is not (3, 0) | (5, 0) | (4, 1) {  // the neighbors of E1
      hang_up_both()
      trial += 1
    }

    _ = send("guide", "SAY 1E5")
    _ = send("walker", "GO E1")
    expect transcript(trial).map(row => row.cell("sent")) == ["'1E5", "E1"]
  })
}

test "a message that's just a square is recorded as it was sent" {
  with_server(() => {
    _ = pair_up()
    _ = send("guide", "SAY E1")
    expect transcript(1)[0].cell("sent") == "E1"
  })
}

test "any square is recorded as it was sent and heard, and is marked only in a formula" {
  (form, mark) = each(
    ("_", ""),
    ("_.", ""),
    ("(_)", ""),
    ("_ E5", ""),
    ("_-E5", ""),
    ("=_", "'"),
    ("@_", "'"),
    ("-_+A1", "'"),
  )
  with_server(() => {
    _ = pair_up()
    sent = List.filled_by(81, i => form.replace("_", plain.name_of((i % 9, i / 9))))
    _ = send("guide", sent.map(message => "SAY {message}").join("\n"))
    heard = receive("walker").lines().map(line => line.replace("HEARD ", ""))
    rows = transcript(1)
    for i in 0..81 {
      expect rows[i].pick("sent,received") == "{mark}{sent[i]},{mark}{heard[i]}"
    }
  })
}
