// Takes each new connection, and finds out from its first line who is calling.
import net
import tasks
import server/listener
import server/rules
import ./state { database }

const max_line_size = 1_024

pub const options: listener.Options = listener.Options {
  shutdown_timeout: 4s,
  files_per_connection: 0,
  limits: tasks.Limits { cpu: :per_slice(10s), memory: 16 << 20 },
}

pub fn handle_connection(edit connection: listener.Connection) {
  connection.mark_idle()

  // Any other line closes the connection, since the caller may be speaking another protocol.
  if connection.read_line(max_line_size) != "JOIN" { return connection.send("ERR unknown\n") }
  seed = Random.bytes(8).load_le64(0)
  seat = database.change(rules.no_caller(), (state, tx) => state.join(seed, tx.now)) catch e {
    Log.line("can't save a change: {e}")
    return connection.send("ERR down\n")
  }

  connection.send("ROLE {seat.role.name}\n")
}

pub fn send_goodbye(socket: net.Conn, reason: listener.EndReason) {
  match reason {
    :full => _ = Net.write(socket, "ERR full\n")
    :draining | :idle | :too_long | :stopped(_) | :closed | :aborted => {}
  }
}
