// The guide here knows only the lines of the map that it's sent, and works out a route without the
// relay's geometry.
import random
import ./condition { Condition }
import ./protocol

const compass: List<Text> = ["north", "east", "south", "west"]
const turns: List<Text> = ["forward", "right", "back", "left"]
const offsets = [(0, -1), (1, 0), (0, 1), (-1, 0)]

type Wording = compass | turns | squares
data Progress { x: Int, y: Int, facing: Int, words: List<Text> = [] }

// Returns a word for each step of a shortest route.
fn find_route(map: Str, wordings: [Wording]) -> List<Text> {
  rows = map.lines()[1..].map(line => line[6..].replace(" ", ""))
  var queue = Deque<Progress>(), seen = Set<(Int, Int)>()
  for y, row in rows {
    for x, symbol in row.bytes {
      if "^>v<".bytes.find(symbol) is some(facing) { queue.push_back(Progress { x, y, facing }) }
    }
  }

  loop {
    here = queue.pop_front() else panic("the map has no route")
    if rows[here.y][here.x] == '*' { return here.words }
    for facing, (across, down) in offsets {
      (x, y) = (here.x + across, here.y + down)
      if not (0 <= x < 9 and 0 <= y < 9 and rows[y][x] is '.' | '*') { continue }
      if not seen.add((x, y)) { continue }
      word: Text = match wordings[here.words.size % wordings.size] {
        :compass => compass[facing]
        :turns => turns[(facing - here.facing + 4) % 4]
        :squares => "{Char(u8(65 + x))}{y + 1}"
      }

      queue.push_back(Progress { x, y, facing, words: here.words + [word] })
    }
  }
}

// The guide says the whole route at once, and the walker does just as they hear.
fn is_walked_perfectly(condition: Condition, seed: u64, wordings: [Wording]) -> Bool {
  var rng = random.new(seed)
  var trial = Trial(condition, edit rng, Moment.epoch())
  heard = trial.say(:guide, find_route(map_of(trial, :guide), wordings).join(", then "))
  for word in heard.split_text(", then ") {
    :go(move) = protocol.parse_command("GO {word}") else panic("that's a GO")
    _ = trial.go(move, Moment.epoch())
  }

  trial.ending?.outcome == :arrived and trial.score.wrong_turns == 0
}

test "with full translation, the guide's route takes the walker there" (
  seed: u64,
  wordings: [Wording; 12],
) {
  expect is_walked_perfectly(each(Condition.rotated_full, :mirrored_full), seed, wordings)
}

test "a kind that's left alone doesn't spoil the others" (seed: u64) {
  expect is_walked_perfectly(:mirrored_raw_compass, seed, [:turns, :squares])
  expect is_walked_perfectly(:mirrored_raw_sides, seed, [:compass, :squares])
  expect is_walked_perfectly(:mirrored_raw_grid, seed, [:compass, :turns])
}

test "a kind that's left alone misleads the walker" {
  seed = u64(each(0..20))
  expect not is_walked_perfectly(:rotated_raw_compass, seed, [:compass])
  expect not is_walked_perfectly(:mirrored_raw_sides, seed, [:turns])
  expect not is_walked_perfectly(:rotated_raw_grid, seed, [:squares])
}
