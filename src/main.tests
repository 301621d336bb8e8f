// These tests run the real main on a simulated network, disk and clock.
import tasks
import server/scenarios {
  checkpoint, close, power_loss, send_sigterm, set_disk_fault, start, wait, write_bytes,
}

with scenarios

const token = "0123456789abcdef0123456789abcdef"

fn with_server(scenario: fn()) {
  scenarios.run(
    main,
    settings: ["LAB_TOKENS=ann:{token}", "--listen", "127.0.0.1:8090", "--data", "data"],
    scenario,
  )
}

// Sends a line on the named connection, which stays open, and returns what arrives within a second.
fn send(connection: Str, line: Str) -> Text {
  write_bytes(connection, "{line}\n", 1s).bytes().utf8_lossy()
}

fn receive(connection: Str) -> Text { write_bytes(connection, "", 1s).bytes().utf8_lossy() }

// Joins as "guide" and "walker", and returns their briefings.
fn pair_up() -> (Text, Text) {
  expect send("guide", "JOIN") == "WAIT for a partner\n"
  walkers = send("walker", "JOIN")
  (receive("guide"), walkers)
}

fn is_refused(reply: Str, reason: Str) -> Bool { reply.starts_with("ERR {reason} ") }

// ## Joining and leaving

test "each of a pair gets a map, and only the guide's has the destination" {
  with_server(() => {
    (guides, walkers) = pair_up()
    expect guides.starts_with("START guide in trial 1\n")
    expect walkers.starts_with("START walker in trial 1\n")
    expect not walkers.has('*')

    map = send("guide", "map")
    expect map.lines().size == 10 and map.count("*") == 1
    expect guides.ends_with(map)
  })
}

test "callers who join at once each get a seat of their own" {
  with_server(() => {
    replies = simulate(
      only: [],
      () => tasks.map_index(4, i => send("caller-{i}", "JOIN") + receive("caller-{i}")),
    )
    starts = replies.join("").lines().filter(line => line.starts_with("START")).sorted().join(", ")
    expect starts
      == "START guide in trial 1, START guide in trial 2, "
        + "START walker in trial 1, START walker in trial 2"
  })
}

test "a caller who leaves while waiting is paired with nobody" {
  with_server(() => {
    _ = send("early", "JOIN")
    expect is_refused(send("early", "MAP"), "waiting")
    close("early")
    wait(1s)
    expect pair_up().0.starts_with("START guide in trial 1\n")
  })
}

test "a volunteer is told when their partner quits" {
  with_server(() => {
    _ = pair_up()
    expect send("guide", "QUIT") == "BYE\n"
    expect receive("walker") == "END guide_left\n"
  })
}

test "a volunteer is told when their partner hangs up" {
  with_server(() => {
    _ = pair_up()
    close("walker")
    expect receive("guide") == "END walker_left\n"
  })
}

test "an hour's silence counts as leaving" {
  with_server(() => {
    _ = pair_up()
    wait(55m)
    expect send("walker", "MAP").starts_with("MAP")
    wait(6m)
    expect is_refused(receive("guide"), "idle")
    expect receive("walker") == "END guide_left\n"
  })
}

test "a guide who has waited as long as they may still has time to read their map" {
  with_server(() => {
    _ = send("early", "JOIN")
    wait(31m)
    expect is_refused(receive("early"), "idle")

    _ = send("guide", "JOIN")
    wait(29m)
    _ = send("walker", "JOIN")
    wait(29m)
    expect send("guide", "SAY ready").ends_with("\nOK\n")
  })
}

test "a bad line doesn't end a trial" {
  with_server(() => {
    _ = pair_up()
    expect is_refused(send("guide", "MPA"), "unknown")
    expect is_refused(send("guide", "x".repeat(5_000)), "long")
    expect send("guide", "MAP\r").starts_with("MAP")
  })
}

test "a first line that isn't a command closes the connection" {
  with_server(() => {
    reply = write_bytes("stranger", "HELLO\nJOIN\n", 1s)
    expect reply.bytes() == "ERR unknown That isn't a command here.\n"
    expect reply.is_closed()
  })
}

// ## Talking and walking

test "a message reaches only its writer's partner, with its spacing" {
  with_server(() => {
    _ = pair_up()
    _ = send("next", "JOIN")
    expect send("guide", "SAY  Ça va?\tFind the church. ") == "OK\n"
    expect receive("walker") == "HEARD  Ça va?\tFind the church. \n"
    expect send("walker", "say ok") == "OK\n"
    expect receive("guide") == "HEARD ok\n"
    expect receive("next") == ""
  })
}

test "a guide can't move, and nobody can send a control character" {
  with_server(() => {
    _ = pair_up()
    expect is_refused(send("guide", "GO north"), "role")
    expect is_refused(send("walker", "GO northeast"), "move")
    expect is_refused(send("guide", "SAY hi\rEND arrived"), "text")
    expect is_refused(send("guide", "SAY \u{1b}[2J"), "text")
    expect receive("walker") == ""
  })
}

test "when both talk at once, each hears all that the other said, in order" {
  with_server(() => {
    _ = pair_up()
    burst = List.filled_by(10, i => "SAY {i}").join("\n")
    replies = simulate(
      only: [],
      () => tasks.map(["guide", "walker"], name => send(name, burst) + receive(name)),
    )
    for reply in replies {
      heard = reply.lines().filter(line => line != "OK")
      expect heard.join("\n") == burst.replace("SAY", "HEARD")
    }
  })
}

test "a walker who is slow to read gets every message before the ending" {
  with_server(() => {
    _ = pair_up()
    message = "x".repeat(1_020)
    _ = send("guide", "SAY {message}\n".repeat(100) + "QUIT")
    wait(10s)
    expect receive("walker") == "HEARD {message}\n".repeat(100) + "END guide_left\n"
  })
}

// ## Failures

test "a shutdown tells both of a pair, and doesn't wait for them" {
  with_server(() => {
    _ = pair_up()
    since = checkpoint()
    send_sigterm()
    expect since.exit_codes() == [0]
    expect checkpoint().at - since.at < 1_000
    for name in ["guide", "walker"] { expect receive(name) == "END interrupted\n" }
  })
}

test "a caller who was waiting at a crash is paired with nobody" {
  with_server(() => {
    _ = send("early", "JOIN")
    power_loss()
    start([])
    expect pair_up().0.starts_with("START guide in trial 1\n")
  })
}

test "a message that can't be saved isn't relayed" {
  with_server(() => {
    _ = pair_up()
    set_disk_fault(:full)
    expect is_refused(send("guide", "SAY one"), "down")
    set_disk_fault(:ok)
    expect send("guide", "SAY two") == "OK\n"
    expect receive("walker") == "HEARD two\n"
  })
}

test "a departure while the disk is full is passed on once there's room" {
  with_server(() => {
    _ = pair_up()
    set_disk_fault(:full)
    close("guide")
    wait(20s)
    set_disk_fault(:ok)
    wait(2s)
    expect receive("walker") == "END guide_left\n"
  })
}

// ## Results

// Asks on a new connection, and returns the table's rows.
fn ask_lab(query: Str) -> List<Text> {
  expect send("lab", "LAB {token}") == "OK\n"
  reply = send("lab", query)
  close("lab")
  lines = reply.lines()
  expect lines[0] == "OK {lines.size - 1}"
  lines[2..].map(line => "{line}")
}

test "results need the lab's token" {
  with_server(() => {
    reply = write_bytes("stranger", "LAB {each("", "guess")}\nREPORT\n", 1s)
    expect reply.bytes() == "ERR token That isn't one of the lab's tokens.\n"
    expect reply.is_closed()

    _ = pair_up()
    expect is_refused(send("walker", "REPORT"), "unknown")
  })
}

test "conditions stay balanced when callers join at once, and through a restart" {
  with_server(() => {
    _ = tasks.map_index(10, i => send("before-{i}", "JOIN"))
    power_loss()
    start([])
    _ = tasks.map_index(8, i => send("after-{i}", "JOIN"))
    expect ask_lab("REPORT").map(row => row.split(',').get(1) == "1") == [true; 9]
  })
}

fn without_time(row: Str) -> Text { row.cut(',').1 else panic("a row has several cells") }

test "the lab can see a trial's maps and transcript, where no message is a formula" {
  with_server(() => {
    _ = pair_up()
    _ = send("guide", "SAY =1+1")
    expect send("walker", "GO B2") == "HEARD =1+1\nBLOCKED\n"  // B2 is a building in every town.
    expect ask_lab("TRANSCRIPT 1").map(row => without_time(row))
      == [`"guide","say","'=1+1","'=1+1",""`, "walker,bump,B2,,"]

    _ = send("lab", "LAB {token}")
    for number in ["0", "2", "-1", "one", "99999999999999999999"] {
      expect is_refused(send("lab", "TRANSCRIPT {number}"), "missing")
    }

    expect send("lab", "MAPS 1") == "OK 20\n" + send("guide", "MAP") + send("walker", "MAP")
  })
}

// The CSV writer takes "E1" for part of a number, and used to record that square as "'E1".
test "a move's square is recorded as it is, though a message that looks like a number is marked" {
  with_server(() => {
    _ = pair_up()
    _ = send("guide", "SAY 1E5")
    _ = send("walker", "GO E1")
    rows = ask_lab("TRANSCRIPT 1").map(row => row.replace(`"`, "").split(',').map(cell => "{cell}"))
    expect rows.map(cells => copy cells[3]) == ["'1E5", "E1"]
  })
}

test "a stop or a crash isn't blamed on the volunteers" {
  with_server(() => {
    _ = pair_up()
    if each(true, false) { power_loss() } else { send_sigterm() }
    start([])
    expect ask_lab("TRIALS")[0].contains(",interrupted,")
  })
}

// This runs many times, with a crash, a power loss or a bad disk at each write in turn.
test "whatever fails, what was confirmed or relayed is in the transcript" {
  with_server(() => {
    _ = pair_up()
    (guides, walkers) =
      simulate(() => tasks.all(() => send("guide", "SAY hello"), () => send("walker", "GO B2")))

    transcript = ask_lab("TRANSCRIPT 1").map(row => without_time(row))
    if guides.contains("OK") or walkers.contains("HEARD") {
      expect transcript.has("guide,say,hello,hello,")
    }

    if walkers.contains("BLOCKED") { expect transcript.has("walker,bump,B2,,") }
    expect Set.of(transcript).size == transcript.size
  })
}
