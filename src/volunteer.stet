// A volunteer's connection, from joining until their last trial ends. A reply is sent only once
// its change is on disk, and a partner is told only of what's on disk.
import error
import tasks
import uuid
import server/listener
import server/rules
import ./failed_joins { JoinLog }
import ./feed { Feed }
import ./protocol { max_line_size }
import ./rejection { Rejection }
import ./silence { Silence }
import ./state { CallerId, Departure, Seat, database }

// However the connection ends, even in a panic, dropping this gives up the caller's seat. That's
// put down to the relay, unless the volunteer has already been seen to leave or hang up.
unique type Caller { id: CallerId } cleanup leave(id, :cut_off)

pub fn take_part(edit connection: listener.Connection, code: Text?) {
  caller = Caller { id: uuid.v4(Random.bytes(16)) }
  seat = join(caller.id, code) catch reason { return connection.send(reason.reply()) }
  var shown = Feed(caller.id, seat)
  follow_trial(edit connection, edit shown) catch reason {
    if reason is :draining {
      return as_cleanup(() => finish_for_shutdown(edit connection, edit shown))
    }

    if reason is :closed | :aborted | :idle and not tasks.is_canceled() {
      leave(caller.id, if reason is :idle { :left } else { :hung_up })
    }

    fail reason
  }

  leave(caller.id, :left)
}

fn new_seed() -> u64 { Random.bytes(8).load_le64(0) }

fn join(id: CallerId, code: Text?) -> Seat {
  {
    if code is some(given) { join_booking(id, given) } else { join_as_walk_in(id) }
  } catch error.Error(failure) {
    fail rejection.of_store_failure(failure)
  }
}

fn join_as_walk_in(id: CallerId) -> Seat {
  seed = new_seed()
  database.change(rules.no_caller(), (state, tx) => state.join(id, seed, tx.now))
}

fn join_booking(id: CallerId, code: Str) -> Seat {
  seed = new_seed()
  failed_joins.while_saving(code, came_at => {
    failed = JoinLog.so_far()
    database.change(rules.no_caller(), (state, tx) => {
      state.end_absences(failed, as_of: came_at, now: tx.now)
      trial_count = state.trials.size()
      seat = state.join_booking(id, code, seed, tx.now)

      // A full relay begins no round, but mustn't keep a participant out until they count as
      // leaving.
      if state.trials.size() == trial_count { tx.allow_when_full() }
      seat
    })
  })
}

// The partner's last line may still be on its way to disk, and could be the step that arrives. So
// this saves the interruption first, and then sends whatever the record says.
fn finish_for_shutdown(edit connection: listener.Connection, edit shown: Feed) {
  leave(shown.caller, :cut_off)
  is_told = {
    catch_up(edit connection, edit shown)
    connection.flush()
    shown.is_over
  } catch _ {
    false  // Nothing can be sent here if the shutdown broke off a read.
  }

  connection.mark_idle()
  if not is_told { fail listener.EndReason.draining }
}

// Sends every batch, since a reply between two would show a guide how many moves there have been.
fn catch_up(edit connection: listener.Connection, edit shown: Feed) {
  while not shown.is_over and shown.is_behind(database.state()) {
    lines = shown.advance(database.state())
    connection.send(lines)
  }
}

// What comes of waiting for a volunteer's next line.
type Turn =
  | news  // There may be something to tell them first.
  | reply(Text)
  | quit

fn follow_trial(edit connection: listener.Connection, edit shown: Feed) {
  if shown.seat.is_waiting() { connection.send("WAIT for a partner\n") }
  var quiet = Silence()
  loop {
    last_trial = shown.last_trial
    catch_up(edit connection, edit shown)
    if shown.is_over { return }
    if shown.last_trial != last_trial { quiet.end_round() }
    connection.idle_timeout = quiet.limit(is_in_trial: shown.is_briefed)

    match next_turn(edit connection, shown) {
      :news => {}
      :reply(text) => {
        quiet = Silence()
        JoinLog.answered(shown.caller)
        connection.send(text)
      }
      :quit => return say_goodbye(edit connection)
    }
  }
}

// A typing mistake mustn't cost the lab a trial, so a refusal leaves the connection open.
fn next_turn(edit connection: listener.Connection, shown: Feed) -> Turn {
  {
    line = read_line_or_news(edit connection, shown) else return :news
    JoinLog.heard_from(shown.caller)
    respond(shown, line)
  } catch e {
    match e {
      Rejection(:replaced) => :news  // The feed says so, and closes the connection.
      Rejection(reason) => :reply(reason.reply())
      error.Error(failure) => :reply(rejection.of_store_failure(failure).reply())
      listener.EndReason(reason) => {
        if reason is :closed { JoinLog.heard_from(shown.caller) }
        fail reason
      }
    }
  }
}

// QUIT counts even if its writer has already hung up.
fn say_goodbye(edit connection: listener.Connection) {
  connection.send("BYE\n") catch reason {
    if reason is not :closed | :aborted or tasks.is_canceled() { fail reason }
  }
}

// Returns none if there may be something to tell the volunteer first.
fn read_line_or_news(edit connection: listener.Connection, shown: Feed) -> List<u8>? {
  news = database.watch(state => shown.is_behind(state)) catch _ {
    fail listener.EndReason.stopped(:canceled)
  }

  connection.mark_idle()
  connection.read_line_or(max_line_size, news.key, () => news.is_due()) catch :too_long {
    connection.skip_line()
    fail Rejection.long
  }
}

fn respond(shown: Feed, line: [u8]) -> Turn {
  (caller, seat) = (shown.caller, shown.seat)
  match protocol.parse_command(line) {
    :say(message) => {
      database.change(rules.no_caller(), (state, tx) => {
        if state.has_replaced(caller, seat) { fail Rejection.replaced }
        state.say(seat, message, tx.now)
      })

      :reply("OK\n")
    }
    :go(move) => {
      reached = database.change(rules.no_caller(), (state, tx) => {
        if state.has_replaced(caller, seat) { fail Rejection.replaced }
        state.go(seat, move, tx.now)
      })

      pose = reached else return :reply("BLOCKED\n")
      :reply("AT {pose.square.name()} facing {pose.facing.name}\n")
    }
    :map => :reply(feed.map_of(database.state().trial_of(seat), seat.role))
    :next => {
      if seat.booking is none or not seat.is_waiting() { fail Rejection.unknown }
      seed = new_seed()
      database.change(
        rules.no_caller(),
        (state, tx) => state.get_ready(caller, shown.last_trial, seed, tx.now),
      )
      :reply("OK\n")
    }
    :quit => :quit
  }
}

// Ends the trials that a crash left running. Call it before anyone can join.
pub fn clear_seats() {
  database.change(rules.no_caller(), (state, tx) => {
    tx.allow_when_full()
    state.restart(tx.now)
  })
}

// Ends each round that a participant has been away from for too long, until it's canceled.
pub fn watch_absences() {
  loop {
    JoinLog.forget_unseated(database.state())

    // It looks at least this often, which covers a new absence, a failed save and a changed clock.
    var pause = 1s
    if database.state().next_deadline() is some(deadline) {
      time_left = deadline - Clock.now()
      if time_left > 0s { pause = min(pause, time_left) } else { end_absences() }
    }

    if tasks.sleep(pause) is not :woke { return }
  }
}

fn end_absences() {
  (as_of, failed) = (Clock.now(), JoinLog.so_far())
  database.change(rules.no_caller(), (state, tx) => {
    tx.allow_when_full()
    state.end_absences(failed, as_of, tx.now)
  }) catch e {
    Log.line("can't save that a participant stayed away: {e}")
  }
}

// This keeps trying, since the partner isn't told until it's saved.
fn leave(id: CallerId, departure: Departure) {
  while not save_departure(id, departure) {
    if listener.is_stopping() or tasks.sleep(1s) is not :woke { return }
  }
}

fn save_departure(id: CallerId, departure: Departure) -> Bool {
  is_stopping = listener.is_stopping()
  database.change(rules.no_caller(), (state, tx) => {
    tx.allow_when_full()
    if is_stopping { state.interrupt(tx.now) } else { state.leave(id, departure, tx.now) }
  }) catch e {
    Log.line("can't save that a volunteer left: {e}")
    return false
  }

  true
}
