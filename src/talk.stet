// Takes each new connection, and finds out from its first line who is calling.
import net
import tasks
import server/config
import server/listener
import ./lab
import ./protocol
import ./rejection { Rejection }
import ./volunteer

pub const options: listener.Options = listener.Options {
  request_read_timeout: 5m,
  shutdown_timeout: 4s,
  files_per_connection: 0,
  limits: tasks.Limits { cpu: :per_slice(10s), memory: 16 << 20 },
}

pub fn handle_connection(
  edit connection: listener.Connection,
  tokens: config.Tokens,
  is_booked_only: Bool,
) {
  connection.mark_idle()
  line = connection.read_line(protocol.max_line_size)

  // Any other line closes the connection, since the caller may be speaking another protocol.
  opening = protocol.parse_opening(line) catch reason { return connection.send(reason.reply()) }
  match opening {
    :join(none) if is_booked_only => connection.send(Rejection.code.reply())
    :join(code) => volunteer.take_part(edit connection, code)
    :lab(token) => lab.answer_queries(edit connection, token, tokens)
  }
}

pub fn send_goodbye(socket: net.Conn, reason: listener.EndReason) {
  match reason {
    :full => _ = Net.write(socket, Rejection.full.reply())
    :idle => _ = Net.write(socket, Rejection.idle.reply())
    :too_long => _ = Net.write(socket, Rejection.long.reply())
    :draining => _ = Net.write(socket, "END interrupted\n")
    :stopped(_) | :closed | :aborted => {}
  }
}
