// Cuts a message into phrases, which is how the relay finds the directions in it.
import unicode
import ./vocabulary

// Cuts a message into its words and the gaps between them. A direction of two words, such as
// "row 3" or "north-east", stays in one piece.
pub fn cut(message: Str) -> List<Str> {
  claim result.flat_map(phrase => phrase.bytes) == message.bytes

  // **Whole words.** No cut falls inside a word, and no word is hidden inside a longer phrase
  // unless that's a direction too.
  claim are_whole(message, result)

  var found = List<Str>(), start = 0
  while start < message.size {
    end = phrase_end(message, start, found)
    found.push(message[start..end])
    start = end
  }

  found
}

spec fn are_whole(message: Str, found: [Str]) -> Bool {
  last = found.last() else return true
  earlier = found[..found.size - 1]
  start = earlier.sum(phrase => phrase.size)
  are_whole(message, earlier)
    and is_edge(message, start + last.size)
    and (is_one_run(message, start, start + last.size) or vocabulary.parse(last) is not none)
}

// True where a word begins or ends, and at both ends of the message.
spec fn is_edge(message: Str, at: Int) -> Bool {
  at == 0 or at == message.size or is_word_byte(message, at - 1) != is_word_byte(message, at)
}

spec fn is_one_run(message: Str, start: Int, end: Int) -> Bool {
  every at in start..end { is_word_byte(message, at) == is_word_byte(message, start) }
}

// A character's later bytes go with its first.
spec fn is_word_byte(message: Str, at: Int) -> Bool {
  if not 0 <= at < message.size { return false }
  (c, _) = message.bytes.decode_char(at) else return is_word_byte(message, at - 1)
  is_in_word(c)
}

// A phrase is one run, or the three that make a direction of two words. `earlier` is the phrases
// that come before `start`.
fn phrase_end(message: Str, start: Int, earlier: [Str]) -> Int {
  claim if 0 <= start < message.size {
    start < result <= message.size
      and is_edge(message, result)
      and (is_one_run(message, start, result)
        or vocabulary.parse(message[start..result]) is not none)
  }

  word_end = run_end(message, start)
  second_start = run_end(message, word_end)
  pair_end = run_end(message, second_start)
  pair = message[start..pair_end]
  is_one_direction = vocabulary.parse(pair) is not none
    and not begins_punctuated_word(message, second_start)
    and not (is_compass(pair) and is_in_chain(message, earlier, pair_end))
  if is_one_direction { pair_end } else { word_end }
}

// True if a single hyphen joins a third compass word to a pair of them, before it or after it.
// "north-east-north" is three steps, and reading a diagonal there could change their order.
fn is_in_chain(message: Str, earlier: [Str], pair_end: Int) -> Bool {
  third_start = run_end(message, pair_end)
  third = message[third_start..run_end(message, third_start)]
  (earlier is [.., word, "-"] and is_compass(word))
    or (message[pair_end..third_start] == "-" and is_compass(third))
}

fn is_compass(phrase: Str) -> Bool { vocabulary.parse(phrase)?.kind() == :compass }

// The first letter of each could be taken for a column's, as in "which column I'm in".
pub const punctuated_words: List<Text> = [
  "i'm", "i'll", "i've", "i'd", "i.e", "e.g", "c'mon", "d'you",
]

// Its apostrophe or its dot is a gap, so such a word is three runs, as in "I", "'" and "m".
fn begins_punctuated_word(message: Str, start: Int) -> Bool {
  letter_end = run_end(message, start)
  mark_end = run_end(message, letter_end)
  word_end = run_end(message, mark_end)
  is_one_of(punctuated_words, message[start..word_end])
}

// The text may be in any case, and its apostrophe may be straight or curly.
pub fn is_one_of(words: [Text], text: Str) -> Bool {
  words.has(text.lower_ascii().replace("’", "'"))
}

// A run is a word, or the gap between two. Returns where the one that begins at `start` ends.
fn run_end(message: Str, start: Int) -> Int {
  require 0 <= start <= message.size and message.is_boundary(start)
  claim start <= result <= message.size and (start < result or start == message.size)
  claim message.is_boundary(result)
    and is_edge(message, result)
    and is_one_run(message, start, result)

  (first, _) = message.bytes.decode_char(start) else return message.size
  var end = start
  while message.bytes.decode_char(end) is some((c, size)) and is_in_word(c) == is_in_word(first) {
    invariant start <= end <= message.size and message.is_boundary(end)
    invariant is_one_run(message, start, end)

    prove every at in end..end + size { is_word_byte(message, at) == is_in_word(c) }
    proof utf8_chars_cut(message, end)
    proof utf8_rest(message[end..])
    prove message.is_boundary(end + size)
    end += size
  }

  end
}

// An accent that's sent as a character of its own is a part of its word too.
fn is_in_word(c: Char) -> Bool {
  unicode.is_letter(c) or unicode.is_digit(c) or 0x300 <= Int(c) <= 0x36f
}
