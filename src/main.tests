// These tests run the real main on a simulated network, disk and clock.
import tasks
import server/scenarios { write_bytes }

with scenarios

fn with_server(scenario: fn()) {
  scenarios.run(main, settings: ["--listen", "127.0.0.1:8090", "--data", "data"], scenario)
}

// Sends a line on the named connection, which stays open, and returns what arrives within a second.
fn send(connection: Str, line: Str) -> Text {
  write_bytes(connection, "{line}\n", 1s).bytes().utf8_lossy()
}

test "callers who join at once are half guides and half walkers" {
  with_server(() => {
    replies = simulate(only: [], () => tasks.map_index(4, i => send("caller-{i}", "JOIN")))
    expect replies.sorted() == ["ROLE guide\n", "ROLE guide\n", "ROLE walker\n", "ROLE walker\n"]
  })
}

test "a first line that isn't a command closes the connection" {
  with_server(() => {
    reply = write_bytes("stranger", "HELLO\nJOIN\n", 1s)
    expect reply.bytes() == "ERR unknown\n"
    expect reply.is_closed()
  })
}
