// Who gets a message, and in what order.
import tasks
import server/scenarios { wait }
import ../plain_rounds { closed }
import ./client { fall_behind, receive, send, with_server }
import ./pairs { idle_moves, pair_up }

with scenarios

test "a message reaches only its writer's partner, with its spacing" {
  with_server(() => {
    _ = pair_up()
    _ = send("next", "JOIN")
    expect send("guide", "SAY  Ça va?\tFind the church. ") == "OK\n"
    expect receive("walker") == "HEARD  Ça va?\tFind the church. \n"
    expect send("walker", "say ok") == "OK\n"
    expect receive("guide") == "HEARD ok\n"
    expect receive("next") == ""
  })
}

test "when both talk at once, each hears all that the other said, in order" {
  with_server(() => {
    _ = pair_up()
    burst = List.filled_by(10, i => "SAY {i}").join("\n")
    replies = simulate(
      only: [],
      () => tasks.map(["guide", "walker"], name => send(name, burst) + receive(name)),
    )
    for reply in replies {
      heard = reply.lines().filter(line => line != "OK")
      expect heard.join("\n") == burst.replace("SAY", "HEARD")
    }
  })
}

test "a walker who is slow to read gets every message before the ending" {
  with_server(() => {
    _ = pair_up()
    message = "x".repeat(1_020)
    _ = send("guide", "SAY {message}\n".repeat(100) + "QUIT")
    wait(10s)
    expect receive("walker") == "HEARD {message}\n".repeat(100) + "END guide_left\n{closed}"
  })
}

test "a guide can't count the walker's moves by how late a message comes" {
  with_server(() => {
    _ = pair_up()
    fall_behind("guide")
    _ = send("walker", idle_moves(16) + "SAY lost")
    expect send("guide", "\n?\n?\n?").lines().find("HEARD lost") == 1
  })
}

type Moves = Int where 0 <= it <= 20
type Stretches = List<Moves> where it.size <= 12

test "a guide who is behind gets every message before any reply, whatever moves came between" (
  stretches: Stretches,
  has_walker_quit: Bool,
) {
  with_server(() => {
    _ = pair_up()
    fall_behind("guide")
    var expected = "ERR long That line is too long.\n"
    for i, moves in stretches {
      _ = send("walker", idle_moves(moves) + "SAY {i}")
      expected.add("HEARD {i}\n")
    }

    if has_walker_quit { _ = send("walker", "QUIT") }
    expected.add(if has_walker_quit { "END walker_left\n" } else { "OK\nBYE\n" })
    expect send("guide", "\nSAY hello\nQUIT") == expected + closed
  })
}
