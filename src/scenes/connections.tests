// How walk-ins join and leave, and the limits on any connection.
import tasks
import server/scenarios { close, wait }
import ../plain_rounds { closed }
import ./client { begin_line, is_refused, receive, send, with_server }
import ./pairs { pair_up }
import ./researcher { sign_in }

with scenarios

// ## Joining and leaving

test "each of a pair gets a map, and only the guide's has the destination" {
  with_server(() => {
    (guides, walkers) = pair_up()
    expect guides.starts_with("START guide in trial 1\n")
    expect walkers.starts_with("START walker in trial 1\n")
    expect not walkers.has('*')

    map = send("guide", "map")
    expect map.lines().size == 10 and map.count("*") == 1
    expect guides.ends_with(map)
  })
}

test "callers who join at once each get a seat of their own" {
  with_server(() => {
    replies = simulate(
      only: [],
      () => tasks.map_index(4, i => send("caller-{i}", "JOIN") + receive("caller-{i}")),
    )
    starts = replies.join("").lines().filter(line => line.starts_with("START")).sorted().join(", ")
    expect starts
      == "START guide in trial 1, START guide in trial 2, "
        + "START walker in trial 1, START walker in trial 2"
  })
}

test "a caller who leaves while waiting is paired with nobody" {
  with_server(() => {
    _ = send("early", "JOIN")
    expect is_refused(send("early", "MAP"), "waiting")
    close("early")
    wait(1s)
    expect pair_up().0.starts_with("START guide in trial 1\n")
  })
}

test "a volunteer is told when their partner quits" {
  with_server(() => {
    _ = pair_up()
    expect send("guide", "QUIT") == "BYE\n{closed}"
    expect receive("walker") == "END guide_left\n{closed}"
  })
}

test "a volunteer is told when their partner hangs up" {
  with_server(() => {
    _ = pair_up()
    close("walker")
    expect receive("guide") == "END walker_left\n{closed}"
  })
}

// ## Silence

test "an hour's silence counts as leaving" {
  with_server(() => {
    _ = pair_up()
    wait(55m)
    expect send("walker", "MAP").starts_with("MAP")
    wait(6m)
    expect is_refused(receive("guide"), "idle")
    expect receive("walker") == "END guide_left\n{closed}"
  })
}

test "a guide who has waited as long as they may still has time to read their map" {
  with_server(() => {
    _ = send("early", "JOIN")
    wait(31m)
    expect is_refused(receive("early"), "idle")

    _ = send("guide", "JOIN")
    wait(29m)
    _ = send("walker", "JOIN")
    wait(29m)
    expect send("guide", "SAY ready").ends_with("\nOK\n")
  })
}

test "a caller who hasn't joined may be silent for a minute" {
  with_server(() => {
    sign_in("lab")
    wait(55s)
    expect receive("lab") == ""
    wait(5s)
    expect is_refused(receive("lab"), "idle")
  })
}

test "a line that has been begun has five minutes to arrive" {
  with_server(() => {
    _ = pair_up()
    begin_line("guide", "SAY go")
    wait(290s)
    expect receive("walker") == ""
    wait(10s)
    expect is_refused(receive("guide"), "idle")
    expect receive("walker") == "END guide_left\n{closed}"
  })
}

// ## Bad lines

test "a bad line doesn't end a trial" {
  with_server(() => {
    _ = pair_up()
    expect is_refused(send("guide", "MPA"), "unknown")
    expect is_refused(send("guide", "x".repeat(5_000)), "long")
    expect send("guide", "MAP\r").starts_with("MAP")
  })
}

test "a line may have 1,024 bytes, and a longer one isn't relayed" {
  with_server(() => {
    _ = pair_up()
    expect is_refused(send("guide", "SAY " + "x".repeat(1_021)), "long")
    expect receive("walker") == ""
    expect send("guide", "SAY " + "x".repeat(1_020)) == "OK\n"
  })
}

test "a first line that isn't a command closes the connection" {
  with_server(() => {
    expect send("stranger", "HELLO\nJOIN") == "ERR unknown That isn't a command here.\n{closed}"
  })
}

test "a guide can't move, and nobody can send a control character" {
  with_server(() => {
    _ = pair_up()
    expect is_refused(send("guide", "GO north"), "role")
    expect is_refused(send("walker", "GO northeast"), "move")
    expect is_refused(send("guide", "SAY hi\rEND arrived"), "text")
    expect is_refused(send("guide", "SAY \u{1b}[2J"), "text")
    expect receive("walker") == ""
  })
}
