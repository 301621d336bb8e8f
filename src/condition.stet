// The experiment's conditions, and how a pair is assigned to one.
import random
import ./view { View }
import ./vocabulary { Kind }

// A condition says how the walker's map differs from the guide's, and which directions pass raw.
// There's no rotated_raw_sides: a rotation keeps left and right, so it would repeat rotated_full.
pub table Condition    | is_mirrored: Bool | left_alone: [Kind] {
  rotated_full         | false             | []
  rotated_raw_compass  | false             | [:compass]
  rotated_raw_grid     | false             | [:grid]
  rotated_raw_all      | false             | [:compass, :sides, :grid]
  mirrored_full        | true              | []
  mirrored_raw_compass | true              | [:compass]
  mirrored_raw_sides   | true              | [:sides]
  mirrored_raw_grid    | true              | [:grid]
  mirrored_raw_all     | true              | [:compass, :sides, :grid]
}

// Draws the view that leads from the guide's map to the walker's: one of the three rotations, or
// one of the four mirrors.
pub fn Condition.draw_twist(self, edit rng: random.Rng) -> View {
  claim result != View {} and result.is_mirrored == @is_mirrored

  if @is_mirrored {
    View { turns: rng.below(4), is_mirrored: true }
  } else {
    View { turns: 1 + rng.below(3) }
  }
}

// The number of pairs in each condition, in the order of `Condition.all`.
pub type Counts = List<Int> where it.size == Condition.all.size

pub fn is_balanced(counts: Counts) -> Bool {
  counts.all(first => counts.all(second => i128(first) - second <= 1))
}

spec fn count_after(counts: Counts, assigned: Condition, condition: Condition) -> Int {
  counts[Int(condition)] + if condition == assigned { 1 } else { 0 }
}

// Draws one of the conditions that have the fewest pairs.
pub fn assign(counts: Counts, edit rng: random.Rng) -> Condition {
  claim every other: Condition { counts[Int(result)] <= counts[Int(other)] }

  // **Balance.** With this pair counted, no condition has two more pairs than another.
  claim if is_balanced(counts) {
    every first: Condition {
      every second: Condition {
        count_after(counts, result, first) - count_after(counts, result, second) <= 1
      }
    }
  }

  var candidates = Condition.all.map(condition => condition)
  rng.shuffle(edit candidates)
  candidates.min_by(condition => counts[Int(condition)]) else panic("there are conditions")
}
