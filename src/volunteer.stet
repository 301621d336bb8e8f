// A volunteer's connection, from joining until their trial ends. A reply is sent only once its
// change is on disk, and a partner is told only of what's on disk.
import error
import tasks
import uuid
import server/listener
import server/rules
import ./feed { Feed }
import ./protocol { max_line_size }
import ./rejection { Rejection }
import ./state { CallerId, Seat, database }

// Silence counts from a caller's last line, so the first of these has to be well under the second,
// or a guide who had waited long could be dropped just as their trial began.
const max_silence_waiting = 30m
const max_silence_in_trial = 1h

// However the connection ends, even in a panic, dropping this gives up the caller's seat.
unique type Caller { id: CallerId } cleanup leave(id)

pub fn take_part(edit connection: listener.Connection) {
  caller = Caller { id: uuid.v4(Random.bytes(16)) }
  seed = Random.bytes(8).load_le64(0)
  seat = database.change(
    rules.no_caller(),
    (state, tx) => state.join(caller.id, seed, tx.now),
  ) catch e {
    return connection.send(rejection.of_store_failure(e).reply())
  }

  if seat.role is :guide { connection.send("WAIT for a partner\n") }
  follow_trial(edit connection, seat)
}

fn follow_trial(edit connection: listener.Connection, seat: Seat) {
  var shown = Feed(seat)
  loop {
    lines = shown.advance(database.state())
    connection.send(lines)
    if shown.is_over { return }

    // A reply between two batches would show a guide how many moves there have been.
    if shown.is_behind(database.state()) { continue }

    connection.idle_timeout = if shown.is_briefed {
      max_silence_in_trial
    } else {
      max_silence_waiting
    }

    news = database.watch(state => shown.is_behind(state)) catch _ {
      fail listener.EndReason.aborted
    }

    connection.mark_idle()
    line = connection.read_line_or(max_line_size, news.key, () => news.is_due()) catch :too_long {
      connection.skip_line()
      connection.send(Rejection.long.reply())
      continue
    }

    // A typing mistake mustn't cost the lab a trial, so a refusal leaves the connection open.
    reply = respond(seat, line else continue) catch e {
      match e {
        Rejection(reason) => reason.reply()
        error.Error(failure) => rejection.of_store_failure(failure).reply()
      }
    }

    connection.send(reply else return connection.send("BYE\n"))
  }
}

// Returns none if the volunteer has asked to leave.
fn respond(seat: Seat, line: [u8]) -> Text? {
  match protocol.parse_command(line) {
    :say(message) => {
      database.change(rules.no_caller(), (state, tx) => state.say(seat, message, tx.now))
      "OK\n"
    }
    :go(move) => {
      reached = database.change(rules.no_caller(), (state, tx) => state.go(seat, move, tx.now))
      pose = reached else return "BLOCKED\n"
      "AT {pose.square.name()} facing {pose.facing.name}\n"
    }
    :map => feed.map_of(database.state().trial_of(seat), seat.role)
    :quit => none
  }
}

// Ends the trials that a crash left running. Call it before anyone can join.
pub fn clear_seats() {
  database.change(rules.no_caller(), (state, tx) => {
    tx.allow_when_full()
    state.interrupt(tx.now)
  })
}

// This keeps trying, since the partner isn't told until it's saved.
fn leave(id: CallerId) {
  while not save_departure(id) {
    if listener.is_stopping() or tasks.sleep(1s) is not :woke { return }
  }
}

fn save_departure(id: CallerId) -> Bool {
  is_stopping = listener.is_stopping()
  database.change(rules.no_caller(), (state, tx) => {
    tx.allow_when_full()
    if is_stopping { state.interrupt(tx.now) } else { state.leave(id, tx.now) }
  }) catch e {
    Log.line("can't save that a volunteer left: {e}")
    return false
  }

  true
}
