// A researcher's connection. Results are kept from volunteers, who could read their own condition
// and destination in them.
import csv
import error
import server/auth_throttle
import server/config
import server/listener
import server/rules
import server/saved_state
import ./booking { Booking, Participant }
import ./condition { Condition }
import ./feed
import ./grid
import ./phrases
import ./protocol { Query }
import ./rejection { Rejection }
import ./report { EntryRow }
import ./state { State, database }
import ./trial { RoundNumber, Trial }

const batch_size = 16 << 10

pub fn answer_queries(edit connection: listener.Connection, token: Str, tokens: config.Tokens) {
  match auth_throttle.verify_token_text(connection.socket, token, tokens) {
    :valid(_) => connection.send("OK\n")
    :invalid => return connection.send(Rejection.token.reply())
    :try_later => return connection.send(Rejection.later.reply())
  }

  loop {
    connection.mark_idle()
    line = connection.read_line(protocol.max_line_size)
    {
      query = protocol.parse_query(line)
      answer(edit connection, query)
      if query is :quit { return }
    } catch Rejection(reason) {
      connection.send(reason.reply())
    }
  }
}

fn answer(edit connection: listener.Connection, query: Query) {
  match query {
    :report(round) => send_report(edit connection, database.state(), round)
    :trials => send_trials(edit connection, database.state())
    :transcript(number) => send_transcript(edit connection, database.state(), number)
    :maps(number) => send_maps(edit connection, find_trial(database.state(), number))
    :bookings => send_bookings(edit connection, database.state())
    :book(guide, walker, rounds) => {
      booking = Booking(Participant.with_new_code(guide), Participant.with_new_code(walker), rounds)
      change_booking(edit connection, (state, _) => state.book(booking))
    }
    :cancel(number) => change_booking(edit connection, (state, tx) => {
      tx.allow_when_full()
      state.cancel(number, tx.now)
      number
    })
    :quit => connection.send("BYE\n")
  }
}

// Saves a change that returns a booking's number, and sends that booking as the change left it.
fn change_booking(
  edit connection: listener.Connection,
  change: fn(edit State, edit saved_state.Tx) -> Int fails Rejection,
) {
  row = database.change(rules.no_caller(), (state, tx) => {
    number = change(edit state, edit tx)
    report.booking_row(state, number)
  }) catch error.Error(failure) {
    fail rejection.of_store_failure(failure)
  }

  send_table(edit connection, 1, _ => row)
}

// ## Reading the records
// Each of these answers comes from one snapshot, so it adds up even while pairs are walking.

fn send_report(edit connection: listener.Connection, state: State, round: RoundNumber?) {
  conditions = Condition.all
  send_table(
    edit connection,
    conditions.size,
    i => report.condition_row(state, conditions[i], round),
  )
}

fn send_trials(edit connection: listener.Connection, state: State) {
  send_table(edit connection, state.trials.size(), i => report.trial_row(state, i + 1))
}

fn send_bookings(edit connection: listener.Connection, state: State) {
  send_table(edit connection, state.bookings.size(), i => report.booking_row(state, i + 1))
}

fn send_maps(edit connection: listener.Connection, trial: Trial) {
  maps = feed.map_of(trial, :guide) + feed.map_of(trial, :walker)
  connection.send("OK {maps.lines().size}\n{maps}")
}

// This is the one table of prose, where a cell also gets a ' if a spreadsheet might change it as a
// number. The CSV writer takes squares like E1 for those, so a row that names one isn't prose.
fn send_transcript(edit connection: listener.Connection, state: State, number: Int) {
  trial = find_trial(state, number)
  var general = writer_with_header<EntryRow>(), prose = csv.Writer.for_people(',', line_ending: :lf)
  prose.use_header(csv.column_names<EntryRow>())
  header = general.take_text()
  send_lines(edit connection, header, trial.actions(), i => {
    entry = state.entries.get((number, i + 1)) else panic("each action has an entry")
    row = report.entry_row(trial, entry)
    edit writer = if names_square(row.sent) or names_square(row.received) { general } else { prose }
    line_of(edit writer, row)
  })
}

fn find_trial(state: State, number: Int) -> Trial {
  state.trials.get(number) else fail Rejection.missing
}

fn names_square(text: Str) -> Bool {
  phrases.cut(text).any(phrase => grid.parse_square(phrase) is not none)
}

// ## Tables

fn send_table<Row: csv.Csv + Owned>(
  edit connection: listener.Connection,
  size: Int,
  row_at: fn(Int) -> Row,
) {
  var writer = writer_with_header<Row>()
  header = writer.take_text()
  send_lines(edit connection, header, size, i => line_of(edit writer, row_at(i)))
}

// It gives a ' only to a cell that a spreadsheet would run as a formula.
fn writer_with_header<Row: csv.Csv + Owned>() -> csv.Writer {
  formats = List.filled(csv.column_names<Row>().size, csv.ColumnFormat.general)
  var writer = csv.Writer.for_people(',', formats, :lf)
  writer.write_header<Row>()
  writer
}

fn line_of<Row: csv.Csv + Owned>(edit writer: csv.Writer, row: Row) -> Text {
  writer.write_record(row) catch _ { panic("each field fits in a cell") }
  writer.take_text()
}

// Sends "OK" and the number of lines to come, and then the header and `size` more, in batches.
fn send_lines(
  edit connection: listener.Connection,
  take header: Text,
  size: Int,
  line_at: fn(Int) -> Text,
) {
  connection.send("OK {size + 1}\n")
  var batch = header
  for i in 0..size {
    batch.add(line_at(i))
    if batch.size >= batch_size { connection.send(replace(edit batch, "")) }
  }

  connection.send(batch)
}
