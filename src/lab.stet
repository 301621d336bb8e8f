// A researcher's connection. Results are kept from volunteers, who could read their own condition
// and destination in them.
import csv
import server/auth_throttle
import server/config
import server/listener
import ./condition { Condition }
import ./protocol
import ./rejection { Rejection }
import ./report
import ./state { State, database }

const batch_size = 16 << 10

pub fn answer_queries(edit connection: listener.Connection, token: Str, tokens: config.Tokens) {
  match auth_throttle.verify_token_text(connection.socket, token, tokens) {
    :valid(_) => connection.send("OK\n")
    :invalid => return connection.send(Rejection.token.reply())
    :try_later => return connection.send(Rejection.later.reply())
  }

  loop {
    connection.mark_idle()
    line = connection.read_line(protocol.max_line_size)
    query = protocol.parse_query(line) catch reason { return connection.send(reason.reply()) }

    // Each table comes from one snapshot, so it adds up even while pairs are walking.
    match query {
      :report => send_report(edit connection, database.state())
      :quit => return connection.send("BYE\n")
    }
  }
}

fn send_report(edit connection: listener.Connection, state: State) {
  conditions = Condition.all
  send_table(edit connection, conditions.size, i => report.condition_row(state, conditions[i]))
}

// Sends "OK" and the number of lines to come, and then a CSV header and its rows.
fn send_table<Row: csv.Csv + Owned>(
  edit connection: listener.Connection,
  size: Int,
  row_at: fn(Int) -> Row,
) {
  connection.send("OK {size + 1}\n")
  var writer = csv.Writer.for_people(',', line_ending: :lf)
  writer.write_header<Row>()
  for i in 0..size {
    writer.write_record(row_at(i)) catch _ { panic("each field fits in a cell") }
    if writer.pending_bytes() >= batch_size { connection.send(writer.take_text()) }
  }

  connection.send(writer.take_text())
}
