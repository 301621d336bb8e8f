// Whole walks, which are told and scored as the plain model says.
import server/scenarios
import ../plain { far }
import ./client { is_refused, send, with_server }
import ./pairs {
  begin_trial, expect_bump, expect_go, expect_records, expect_say, in_each_condition,
  walk_to_building, walk_until,
}
import ./researcher { measure_columns, transcript, trial_row }

with scenarios

type Way = Int where 0 <= it < 4
type Line = Int where 0 <= it < 9
type Wording = Int where 0 <= it < 3

// The first three are unclear. Under a mirror, the last is heard as words that would be.
const remarks: List<Text> = ["all right", "this row 2 steps", "column C-E", "that's left"]
type Remark = Int where 0 <= it < 4

type Deed =
  | say(is_guide: Bool, way: Way, column: Line, row: Line)
  | remark(is_guide: Bool, remark: Remark)
  | closer(Wording)
  | wander(Way, is_turn: Bool)
  | jump(Line, Line)
  | bump
  | look

type Deeds = List<Deed> where it.size <= 24

// Each trial does the deeds, and then walks to the end.
fn expect_trials_to_match_model(deeds: [Deed]) {
  in_each_condition((model, number) => {
    for deed in deeds {
      if model.distance() == 1 { break }
      match deed {
        :say(is_guide, way, column, row) => expect_say(
          edit model,
          if is_guide { "guide" } else { "walker" },
          "go {plain.compass[way]} then {plain.turns[way]} to {plain.name_of((column, row))}",
        )
        :remark(is_guide, remark) =>
          expect_say(edit model, if is_guide { "guide" } else { "walker" }, remarks[remark])
        :closer(wording) => expect_go(edit model, model.words_for(model.best_way())[wording])
        :wander(way, is_turn) => expect_go(edit model, model.words_for(way)[Int(is_turn)])
        :jump(column, row) => expect_go(edit model, plain.name_of((column, row)))
        :bump => expect_bump(edit model)
        :look => {
          expect send("guide", "MAP") == model.guides_map
          expect send("walker", "MAP") == model.walkers_map()
        }
      }
    }

    expect_records(model, number, "running")
    walk_until(edit model, distance: 0)

    expect_records(model, number, "arrived")
  })
}

test "in each condition, a pair that strays and talks is told and scored as the model says" {
  chat: List<Deed> = [:say(true, 1, 2, 3), :say(false, 3, 0, 7), :say(false, 0, 8, 5), :look]
  expect_trials_to_match_model(
    chat
      + [:closer(0), :closer(1), :closer(2), :look, :bump, :say(true, 2, 4, 6), :closer(1)]
      + List.filled_by(4, way => Deed.wander(way, true))
      + chat
      + List.filled_by(8, i => Deed.remark(i < 4, i % 4))
      + [:closer(2), :jump(3, 3), :bump, :say(false, 2, 1, 0)]
  )
}

test "whatever a pair does, they're told and scored as the model says" (deeds: Deeds) {
  expect_trials_to_match_model(deeds)
}

test "a walker who names a square that isn't a neighbor is refused, and charged nothing" {
  with_server(() => {
    var model = begin_trial(1), ahead = copy model
    for _ in 0..2 { _ = ahead.go(plain.compass[ahead.best_way()]) }

    (column, row) = model.place
    corner = ((column - 1).abs(), (row - 1).abs())
    for place in [ahead.place, model.place, corner] {
      expect send("walker", "GO {plain.name_of(place)}") == far
      expect send("walker", "MAP") == model.walkers_map()
    }

    expect is_refused(send("guide", "GO A1"), "role")
    expect is_refused(send("walker", "GO J1"), "move")
    while model.distance() > 0 { expect_go(edit model, model.words_for(model.best_way())[2]) }

    expect trial_row(1).pick(measure_columns) == "12,0,0,0,0,0,0,0" and transcript(1).size == 12
  })
}

test "a walker who names a neighboring building is charged a bump and a wrong turn" {
  with_server(() => {
    var model = begin_trial(1)
    expect send("walker", "GO {walk_to_building(edit model)}") == "BLOCKED\n"
    expect trial_row(1).pick(measure_columns) == "{model.transcript.size},0,1,1,0,0,0,0"
  })
}
