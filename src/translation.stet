// Rewrites the directions in a message for someone whose map is turned.
import unicode
import ./view { View }
import ./vocabulary { Kind }

// `view` leads from the writer's map to the reader's.
pub data Translation { view: View, left_alone: List<Kind> = [] }

pub fn Translation.message(self, message: Str) -> Text {
  claim result.bytes == phrases(message).flat_map(phrase => @phrase(phrase).bytes)
  claim if phrases(message).all(phrase => @leaves_alone(phrase)) { result == message }

  var translated = ""
  for phrase in phrases(message) { translated.add(@phrase(phrase)) }

  translated
}

spec fn Translation.leaves_alone(self, phrase: Str) -> Bool {
  term = vocabulary.parse(phrase) else return true
  @left_alone.has(term.kind())
}

pub fn Translation.phrase(self, phrase: Str) -> Text {
  // **Unchanged.** Nothing is rewritten but a direction of a kind that's being translated.
  claim if @leaves_alone(phrase) { result == phrase }

  // **Rewritten.** Any other phrase comes out as one that reads as the turned direction.
  claim if vocabulary.parse(phrase) is some(term) and not @left_alone.has(term.kind()) {
    vocabulary.parse(result) == term.seen_in(@view)
  }

  term = vocabulary.parse(phrase) else return phrase
  seen = term.seen_in(@view)
  if @left_alone.has(term.kind()) or seen == term { phrase } else { seen.written_like(phrase) }
}

// Cuts a message into its words and the gaps between them. A direction of two words, such as
// "row 3" or "north-east", stays in one piece.
pub fn phrases(message: Str) -> List<Str> {
  claim result.flat_map(phrase => phrase.bytes) == message.bytes

  var found = List<Str>(), start = 0
  while start < message.size {
    end = phrase_end(message, start)
    found.push(message[start..end])
    start = end
  }

  found
}

fn phrase_end(message: Str, start: Int) -> Int {
  word_end = run_end(message, start)
  pair_end = run_end(message, run_end(message, word_end))
  pair = message[start..pair_end]

  // "north-east-north" is three steps, and reading a diagonal there could change their order.
  is_in_chain =
    pair.has('-') and (message[..start].ends_with("-") or message[pair_end..].starts_with("-"))
  if vocabulary.parse(pair) is none or is_in_chain { word_end } else { pair_end }
}

// Returns where the word or the gap that begins at `start` ends.
fn run_end(message: Str, start: Int) -> Int {
  (first, _) = message.bytes.decode_char(start) else return message.size
  (run, _) = unicode.split_prefix_where(message[start..], c => is_in_word(c) == is_in_word(first))
  start + run.size
}

// An accent that's sent as a character of its own is a part of its word too.
fn is_in_word(c: Char) -> Bool {
  unicode.is_letter(c) or unicode.is_digit(c) or 0x300 <= Int(c) <= 0x36f
}
