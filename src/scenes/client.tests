// Runs the real main on a simulated network, disk and clock, and talks to it as a caller does.
// A connection has a name, and is opened when that's first used.
import sim
import server/scenarios { close, write_bytes }
import ../main
import ../plain_rounds { closed }

pub const token = "0123456789abcdef0123456789abcdef"

// An outage resets every connection, which no relay could tell from its volunteers hanging up.
pub const looks_like_hanging_up = sim.FaultKind.outage

pub fn with_server(scenario: fn()) {
  scenarios.run(
    main.main,
    settings: ["LAB_TOKENS=ann:{token}", "--listen", "127.0.0.1:8090", "--data", "data"],
    scenario,
  )
}

// Sends one or more lines, and returns what arrives in time.
pub fn send(connection: Str, lines: Str, patience: Duration = 1s) -> Text {
  text_of(write_bytes(connection, "{lines}\n", patience))
}

// The same, with nothing to send.
pub fn receive(connection: Str, patience: Duration = 1s) -> Text {
  text_of(write_bytes(connection, "", patience))
}

// Marks a connection that broke, where `closed` marks one that the relay closed.
const broken = "(broken)"

// This is all that a test sees of a connection: the text, and then a mark if it has ended.
fn text_of(reply: scenarios.Reply) -> Text {
  text = reply.bytes().utf8_lossy()
  if reply.is_closed() {
    text + closed
  } else if reply.end is :truncated {
    text + broken
  } else {
    text
  }
}

// For a test in which a fault may end the connection anywhere.
pub fn without_marks(told: Str) -> Text { told.replace(closed, "").replace(broken, "") }

pub fn begin_line(connection: Str, start: Str) { _ = write_bytes(connection, start, 1s) }

// Nothing is sent to a volunteer who is partway through a line that's too long.
pub fn fall_behind(connection: Str) { begin_line(connection, "x".repeat(2_000)) }

pub fn is_refused(reply: Str, reason: Str) -> Bool { reply.starts_with("ERR {reason} ") }

// True if the connection ended without saying how the trial ended.
pub fn is_cut_off(told: Str) -> Bool { without_marks(told) != told and not told.contains("END ") }

pub fn expect_turned_away(first_line: Str, reason: Str) {
  reply = send("stranger", first_line)
  expect is_refused(reply, reason) and reply.ends_with(closed)
  close("stranger")
}
