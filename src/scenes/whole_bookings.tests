// Two booked pairs who act at random, and are compared with the plain model of rounds.
import random
import server/scenarios { close, start, wait }
import ../plain_rounds { Lab }
import ./client { is_refused, receive, send, with_server }
import ./pairs { fail_to_join, outline, route_of }
import ./researcher { ask_lab, book, cancel, pair_columns, progress, send_as_lab, tally, trial_row }

with scenarios

type Happening =
  | join
  | fail_to_join
  | next
  | say
  | arrive
  | hang_up
  | quit
  | pause(minutes: Int)
  | restart
  | cancel

// Those that end a booking are rare, so that most pairs get through some rounds.
const happenings: List<Happening> = [
  (Happening.join, 12),
  (:fail_to_join, 6),
  (:next, 10),
  (:say, 6),
  (:arrive, 10),
  (:hang_up, 5),
  (:quit, 1),
  (:pause(3), 2),
  (:pause(6), 1),
  (:restart, 1),
  (:cancel, 1),
].flat_map(((happening, weight)) => List.filled(weight, happening))

// Does this in the model, and returns what the person has to send the relay for it.
fn act(edit lab: Lab, happening: Happening, person: Int, code: Str, step: Int) -> Text {
  match (happening, lab.people[person].connection) {
    (:join, _) => {
      lab.join(person, "connection-{step}")
      return "JOIN {code}"
    }
    (:fail_to_join, _) => if not lab.is_over(person / 2) {
      lab.fail_to_join(person)
      fail_to_join(code)
    }
    (:pause(minutes), _) => {
      lab.wait(minutes)
      wait(1m * minutes)
    }
    (:restart, _) => {
      lab.shut_down()
      start([])
    }
    (:cancel, _) => {
      pair = person / 2
      if lab.cancel(pair) {
        expect cancel(pair + 1) == "{lab.pairs[pair].played},cancelled"
      } else {
        expect is_refused(send_as_lab("CANCEL {pair + 1}"), "over")
      }
    }
    (_, none) => {}
    (:hang_up, some(connection)) => {
      lab.hang_up(person)
      close(connection)
      wait(50ms)
    }
    (:next, _) => {
      lab.next(person)
      return "NEXT"
    }
    (:say, _) => {
      lab.say(person, "{step}")
      return "SAY {step}"
    }
    (:quit, _) => {
      lab.quit(person)
      return "QUIT"
    }
    (:arrive, _) => if person % 2 == 1 and lab.pairs[person / 2].trial is some(trial) {
      lab.end_round(person / 2, "arrived")
      return route_of(trial + 1)
    }
  }

  ""
}

fn expect_tables_to_match(lab: Lab) {
  for i, pair in lab.pairs { expect progress(i + 1) == "{pair.played},{pair.status}" }

  expect ask_lab("TRIALS").size == lab.trials.size
  var turns = Map<Int, Text>()
  for i, trial in lab.trials {
    (row, pair) = (trial_row(i + 1), trial.pair)
    expect row.cell("outcome") == trial.outcome
    expect row.pick(pair_columns) == "{pair + 1},{trial.round},g{pair},w{pair},{trial.rejoins}"
    turn = row.pick("condition,degrees")
    expect turns.get_or_insert(pair, turn) == turn
  }

  expect tally("REPORT").count((_, counts) => counts.0 == 1) == turns.size
}

test "however participants come and go, they're told and recorded as the model says" (seed: u64) {
  set_time_limit(120s)
  with_server(() => {
    var rng = random.new(seed), lab = Lab {}, codes = List<Text>(), paused = 0
    for pair, rounds in [2, 4] {
      lab.book(rounds)
      booked = book("g{pair} w{pair} {rounds}")
      codes += [booked.guide, booked.walker]
    }

    for step in 0..120 {
      (happening, person) = (happenings[rng.below(happenings.size)], rng.below(codes.size))

      // The model leaves out half an hour's silence, which has tests of its own.
      if happening is :pause(minutes) { paused += minutes }
      if paused >= 30 { break }

      actor = if happening is :join {
        some("connection-{step}")
      } else {
        lab.people[person].connection
      }

      lines = act(edit lab, happening, person, codes[person], step)
      var listeners = Set.of(lab.sent.keys() + lab.people.filter_map(each => each.connection))
      if actor is some(name) and lines != "" {
        expect outline(send(name, lines)) == lab.sent.get(name)
        listeners.swap_remove(name)
      }

      for name in listeners {
        expect outline(receive(name, patience: 10ms)) == (lab.sent.get(name) else "")
      }

      lab.sent.clear()
    }

    expect_tables_to_match(lab)
  })
}
