// A researcher's connection. Results are kept from volunteers, who could read their own condition
// and destination in them.
import csv
import error
import server/auth_throttle
import server/config
import server/listener
import server/rules
import ./booking { Booking, Participant }
import ./condition { Condition }
import ./feed
import ./grid
import ./protocol { Query }
import ./rejection { Rejection }
import ./report
import ./state { State, database }
import ./translation
import ./trial { Trial }

const batch_size = 16 << 10

pub fn answer_queries(edit connection: listener.Connection, token: Str, tokens: config.Tokens) {
  match auth_throttle.verify_token_text(connection.socket, token, tokens) {
    :valid(_) => connection.send("OK\n")
    :invalid => return connection.send(Rejection.token.reply())
    :try_later => return connection.send(Rejection.later.reply())
  }

  loop {
    connection.mark_idle()
    line = connection.read_line(protocol.max_line_size)
    {
      query = protocol.parse_query(line)
      answer(edit connection, database.state(), query)
      if query is :quit { return }
    } catch Rejection(reason) {
      connection.send(reason.reply())
    }
  }
}

// Each answer comes from one snapshot, so it adds up even while pairs are walking.
fn answer(edit connection: listener.Connection, state: State, query: Query) {
  match query {
    :report(round) => {
      conditions = Condition.all
      send_table(
        edit connection,
        conditions.size,
        _ => false,
        i => report.condition_row(state, conditions[i], round),
      )
    }
    :trials => send_table(
      edit connection,
      state.trials.size(),
      _ => false,
      i => report.trial_row(state, i + 1),
    )
    :transcript(number) => {
      trial = find_trial(state, number)
      send_table(
        edit connection,
        trial.actions(),
        row => not names_square(row.sent) and not names_square(row.received),
        i => {
          entry = state.entries.get((number, i + 1)) else panic("each action has an entry")
          report.entry_row(trial, entry)
        },
      )
    }
    :maps(number) => {
      trial = find_trial(state, number)
      maps = feed.map_of(trial, :guide) + feed.map_of(trial, :walker)
      connection.send("OK {maps.lines().size}\n{maps}")
    }
    :book(guide, walker, rounds) => {
      booking = Booking(Participant.with_new_code(guide), Participant.with_new_code(walker), rounds)
      row = save_booking(booking)
      send_table(edit connection, 1, _ => false, _ => row)
    }
    :bookings => send_table(
      edit connection,
      state.bookings.size(),
      _ => false,
      i => report.booking_row(state, i + 1),
    )
    :cancel(number) => {
      row = cancel_booking(number)
      send_table(edit connection, 1, _ => false, _ => row)
    }
    :quit => connection.send("BYE\n")
  }
}

fn save_booking(booking: Booking) -> report.BookingRow {
  database.change(rules.no_caller(), (state, _) => {
    number = state.book(booking)
    report.booking_row(state, number)
  }) catch error.Error(failure) {
    fail rejection.of_store_failure(failure)
  }
}

fn cancel_booking(number: Int) -> report.BookingRow {
  database.change(rules.no_caller(), (state, tx) => {
    tx.allow_when_full()
    state.cancel(number, tx.now)
    report.booking_row(state, number)
  }) catch error.Error(failure) {
    fail rejection.of_store_failure(failure)
  }
}

fn find_trial(state: State, number: Int) -> Trial {
  state.trials.get(number) else fail Rejection.missing
}

fn names_square(text: Str) -> Bool {
  translation.phrases(text).any(phrase => grid.parse_square(phrase) is not none)
}

// Sends "OK" and the number of lines to come, and then a CSV header and its rows. A cell that a
// spreadsheet would run as a formula gets a '. In a row of prose, so does one that it might change
// as a number, but the CSV writer takes squares like E1 for those.
fn send_table<Row: csv.Csv + Owned>(
  edit connection: listener.Connection,
  size: Int,
  is_prose: fn(Row) -> Bool,
  row_at: fn(Int) -> Row,
) {
  connection.send("OK {size + 1}\n")
  columns = csv.column_names<Row>()
  var prose = csv.Writer.for_people(',', line_ending: :lf)
  var general = csv.Writer.for_people(',', List.filled(columns.size, csv.ColumnFormat.general), :lf)
  prose.use_header(columns)
  general.write_header<Row>()
  var batch = general.take_text()
  for i in 0..size {
    row = row_at(i)
    edit writer = if is_prose(row) { prose } else { general }
    writer.write_record(row) catch _ { panic("each field fits in a cell") }
    batch.add(writer.take_text())
    if batch.size >= batch_size { connection.send(replace(edit batch, "")) }
  }

  connection.send(batch)
}
