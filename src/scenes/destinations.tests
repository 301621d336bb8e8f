// Where a new trial's destination may be.
import server/scenarios
import ../plain { Model }
import ./client { send, with_server }
import ./pairs { arrive, hang_up_both, join_round, last_ending, next_round, pair_up, round_ending }
import ./researcher { book }

with scenarios

fn find_on(map: Str, symbols: Str) -> plain.Place {
  squares = map.lines()[1..].map(line => line[6..].replace(" ", "")).join("")
  at = squares.bytes.find_where(symbol => symbols.has(symbol)) else panic("it's on the map")
  (at % 9, at / 9)
}

// True if the places share a row, a column or a diagonal.
fn are_in_line(a: plain.Place, b: plain.Place) -> Bool {
  a.0 == b.0 or a.1 == b.1 or (a.0 - b.0).abs() == (a.1 - b.1).abs()
}

fn expect_fair_destination(guides_map: Str) {
  destination = find_on(guides_map, "*")
  expect not are_in_line(destination, (4, 4))  // E5
  expect not are_in_line(destination, find_on(guides_map, "^>v<"))
  expect Model(guides_map, "rotated_full", 90).distance() == 12
}

test "no walk-in's destination is on row 5, column E or a corner-to-corner diagonal" {
  set_time_limit(120s)
  with_server(() => {
    for _ in 0..900 {
      _ = pair_up()
      expect_fair_destination(send("guide", "MAP"))
      hang_up_both()
    }
  })
}

test "no round's destination is on row 5, column E or a corner-to-corner diagonal" {
  with_server(() => {
    codes = book("p01 p02 20")
    for round in 1..=20 {
      name = "{round} of 20"
      model = if round == 1 { join_round(codes, 1, name) } else { next_round(round, name) }
      expect_fair_destination(model.guides_map)
      arrive(model, if round == 20 { last_ending } else { round_ending })
    }
  })
}
