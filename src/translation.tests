import ./vocabulary { Term }

// North becomes east, left becomes right, and B1 becomes I8.
const flipped = View { turns: 1, is_mirrored: true }

fn flip(message: Str, left_alone: List<Kind> = []) -> Text {
  Translation { view: flipped, left_alone }.message(message)
}

test "each kind of direction can be left alone" {
  message = "Go north, then left to B1."
  expect flip(message) == "Go east, then right to I8."
  expect flip(message, [:compass]) == "Go north, then right to I8."
  expect flip(message, [:sides]) == "Go east, then left to I8."
  expect flip(message, [:grid]) == "Go east, then right to B1."
  expect flip(message, [:compass, :sides, :grid]) == message
}

test "every form of direction is left alone with its own kind, and with no other" {
  left_alone = each(Kind.all)
  forms: List<(Kind, Text)> = [
    (:compass, "north,northern,northwest,north-west,east-north"),
    (:sides, "left,rightwards"),
    (:grid, "B1,row 1,column B"),
  ]
  for (kind, listed) in forms {
    for form in listed.split(',') {
      expect (flip(form, [left_alone]) == form) == (kind == left_alone)
    }
  }
}

test "a direction inside a longer word is no direction" {
  message =
    "At least bright Northampton has leftovers: B12, AB1, éleft, lefté, left\u{301}, 北north"
  expect flip(message) == message
}

test "the I of I'm isn't a column" {
  expect flip("I don't know which column I'm in") == "I don't know which column I'm in"
}

// None of these is a direction, though most begin like the name of a row or a column.
const ordinary_words =
  "row column Column is at 12 3rd I'm I'll I've I'd i'm I'M i.e. e.g. c'mon d'you"

test "words that aren't directions pass unchanged, whichever follows which" {
  words = ordinary_words.replace("'", each("'", "’")).words().map(word => "{word}")
  for first in words {
    for second in words {
      expect flip("{first} {second}") == "{first} {second}"
      expect flip("north {first} {second} left") == "east {first} {second} right"
    }
  }
}

test "a column is still a direction when punctuation follows it" {
  after = each("'s end", "’s end", "'", "' maybe", ".", ".Enter it", ", mate")
  expect flip("column I{after}") == "row 1{after}"
}

test "punctuation and spacing around a direction are kept" {
  expect flip("  “north”—left…\t(B1)  ") == "  “east”—right…\t(I8)  "
  expect flip("the left-hand road, ⬆\u{fe0f}north") == "the right-hand road, ⬆\u{fe0f}east"
  expect flip("row 1 ") == "column I "
}

test "directions of two words" {
  expect flip("along row 1 to column B") == "along column I to row 8"
  expect flip("the north-west corner") == "the south-east corner"
  expect flip("a north-south road") == "a east-west road"
  expect flip("a row of houses, row 12") == "a row of houses, row 12"
}

test "a row is translated with a tab before its number" {
  expect flip("along row\t1") == "along column I"
}

test "a row or a column is translated whatever blank space is inside it" {
  blanks =
    List.filled_by(0x10000, code => Char.of(u32(code))).filter_map(c => c).filter(c => c.is_space())
  for blank in blanks {
    for gap in ["{blank}", "{blank} ", " {blank}", "{blank}{blank}"] {
      expect flip("row{gap}1 or Column{gap}B") == "column I or Row 8"
    }
  }
}

test "steps that are joined by hyphens or spaces keep their order" {
  expect flip("north-west-north-west") == "east-south-east-south"
  expect flip("north west") == "east south"
}

test "two steps that are joined by a hyphen aren't heard as one diagonal" {
  quarter_turn = Translation { view: View { turns: 1 } }
  expect quarter_turn.message("north-east") == "south-east"
  expect quarter_turn.message("east-north") == "south-then-east"
}

// Each comes before or after two compass words, and none joins a third to them by a single hyphen.
// A _ is where it meets them.
const surroundings: List<Text> = [
  "_", "-_", "--_", "go-_", "then-_", "go--_", "C4-_", "row 3-_", "left-_", "Northampton-_",
  "énorth-_", "north _", "north--_", "north -_", "north- _", "north–_", "north‑_", "north–-_",
  "north-east--_", "east-north-then-_", "west-north-west--_", "_-", "_--", "_-facing", "_-then",
  "_--then", "_-C4", "_-column B", "_-right", "_-Northampton", "_-northé", "_ north", "_--north",
  "_ -north", "_- north", "_–north", "_‑north", "_-–north", "_--north-east", "_-then-east-north",
  "_--west-north-west",
]

const compass_words: List<Text> = ["north", "East", "south", "west", "eastwards", "northeast"]

fn compass_pairs() -> List<Text> {
  compass_words.flat_map(first => compass_words.map(second => "{first}-{second}"))
}

test "two compass words that a hyphen joins are translated as they are alone, whatever is around" {
  translator = Translation { view: View { turns: each(0..4), is_mirrored: each(true, false) } }
  for before in surroundings.filter_map(text => text.strip_suffix("_")) {
    for after in surroundings.filter_map(text => text.strip_prefix("_")) {
      for pair in compass_pairs() {
        expect translator.message(before + pair + after)
          == [before, pair, after].map(part => translator.message(part)).join("")
      }
    }
  }
}

test "a chain of three or four compass words is translated word by word, whatever is around" {
  translator = Translation { view: View { turns: each(0..4), is_mirrored: each(true, false) } }
  (before, after) = each(("", ""), ("go-", "--stop"), ("north--", "-facing"))
  for start in compass_pairs() {
    for end in compass_words + compass_pairs() {
      message = "{before}{start}-{end}{after}"
      expect translator.message(message)
        == message.split('-').map(word => translator.message(word)).join("-")
    }
  }
}

test "any text survives a view that changes nothing" (message: Text) {
  expect Translation { view: View {} }.message(message) == message
}

const samples: List<Text> = [
  "north", "West", "SOUTHERN", "south-east", "left", "Rights", "c4", "I9", "row 2", "Column H",
  "church", "naïve", "12",
]

type Sample = Int where 0 <= it < 13

test "a message that's read back to its writer is what they wrote" (picks: [Sample], view: View) {
  message = picks.map(pick => samples[pick]).join(each(" ", ", ", "—"))
  heard = Translation { view }.message(message)
  expect Translation { view: view.inverse() }.message(heard) == message
}

// What each of the samples becomes, and its kind if it's a direction.
const flipped_samples: List<(Text, Kind?)> = [
  ("east", :compass),
  ("South", :compass),
  ("WESTERN", :compass),
  ("north-west", :compass),
  ("right", :sides),
  ("Lefts", :sides),
  ("f7", :grid),
  ("A1", :grid),
  ("column H", :grid),
  ("Row 2", :grid),
  ("church", none),
  ("naïve", none),
  ("12", none),
]

test "each direction is rewritten where it stands, whatever is around it" (
  picks: [Sample],
  left_alone: List<Kind>,
) {
  gap = each(" ", ", ", "—", "/", "\t", " - ", "_", "🙂")
  expected = picks.map(pick => {
    (word, kind) = flipped_samples[pick]
    if kind is some(known) and left_alone.has(known) { samples[pick] } else { word }
  })

  expect flip(picks.map(pick => samples[pick]).join(gap), left_alone) == expected.join(gap)
}

// ## Reading a message afresh

// The directions that a volunteer finds in a text, without knowing where the relay cut it.
fn directions_in(text: Str) -> List<Term> {
  var found = List<Term>()
  for word in text.words() {
    parts = word.split('-').list()
    for chain in parts.chunks_by(part => vocabulary.parse(part)?.kind() == :compass) {
      if vocabulary.parse(chain.join("-")) is some(term) and term is :diagonal(_, _, _, _) {
        found.push(term)
      } else {
        found += chain.filter_map(part => vocabulary.parse(part))
      }
    }
  }

  found
}

test "however directions are joined, the partner finds the turned ones in the same order" {
  view = View { turns: each(0..4), is_mirrored: each(true, false) }
  words = "north East south west Southern westwards northeast left C4 then".words().list()
  var messages = words.map(word => "{word}")
  for _ in 0..2 {
    messages = messages.flat_map(
      start => words.map(word => "{start} {word}") + words.map(word => "{start}-{word}")
    )
    for message in messages {
      expect directions_in(Translation { view }.message(message))
        == directions_in(message).map(term => term.seen_in(view))
    }
  }
}
