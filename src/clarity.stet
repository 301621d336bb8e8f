// Finds the wordings that the relay might misread, so that their writer can be asked for another.
// It's given only what was sent, so its answer can't depend on a condition or a map.
import unicode
import ./grid
import ./phrases { is_one_of, punctuated_words }
import ./vocabulary

// After one of these, "row 2" may be the middle of "this row 2 steps". Of the columns, only A and I
// are words too, as in "this column a bit" and "which column I am in".
const pointing_words: List<Text> = ["this", "that", "which", "same"]

// After one of these, "right" may mean "correct".
const agreeing_words: List<Text> = ["that", "that's", "thats", "all", "you're"]

pub fn is_unclear(message: Str) -> Bool {
  // **Plain directions.** Only a row, a column or the word "right" can make a message unclear.
  claim if result {
    phrases.cut(message)
      .any(phrase => vocabulary.parse(phrase) is some(:row(_) | :column(_) | :side(:right, "")))
  }

  found = phrases.cut(message)
  for at, phrase in found {
    (earlier, later) = (found[..at], found[at + 1..])
    is_doubtful = match vocabulary.parse(phrase) else continue {
      :row(_) => is_in_range(earlier, later) or is_straight_after(pointing_words, earlier)
      :column(column) => is_in_range(earlier, later)
        or (grid.column_name(column) is "A" | "I" and is_straight_after(pointing_words, earlier))
      :side(:right, "") => is_straight_after(agreeing_words, earlier)
      else => false
    }

    if is_doubtful { return true }
  }

  false
}

// True if the earlier phrases end with one of the words, and then nothing but blank space. A word
// with an apostrophe is three phrases.
fn is_straight_after(words: [Text], earlier: [Str]) -> Bool {
  gap = earlier.last() else return false
  before_gap = earlier[..earlier.size - 1]
  unicode.trim(gap).is_empty()
    and [1, 3].any(count => is_one_of(words, before_gap.last_items(count).join("")))
}

// True if a hyphen joins what's between these phrases to a lone digit or letter, on either side.
fn is_in_range(earlier: [Str], later: [Str]) -> Bool {
  (later is ["-", end, ..] and is_lone_name(end, later[1..].first_items(3)))
    or (earlier is [.., start, "-"]
      and is_lone_name(start, earlier[..earlier.size - 1].last_items(3)))
}

// `around` is the word and the two phrases beyond it, which tell "I" from the start of "I'm".
fn is_lone_name(word: Str, around: [Str]) -> Bool {
  (grid.parse_row(word) else grid.parse_column(word)) is not none
    and not is_one_of(punctuated_words, around.join(""))
}
