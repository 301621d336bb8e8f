// Rewrites the directions in a message for someone whose map is turned.
import ./phrases
import ./view { View }
import ./vocabulary { Kind }

// `view` leads from the writer's map to the reader's.
pub data Translation { view: View, left_alone: List<Kind> = [] }

pub fn Translation.message(self, message: Str) -> Text {
  claim result.bytes == phrases.cut(message).flat_map(phrase => @phrase(phrase).bytes)
  claim if phrases.cut(message).all(phrase => @leaves_alone(phrase)) { result == message }

  var translated = ""
  for phrase in phrases.cut(message) { translated.add(@phrase(phrase)) }

  translated
}

spec fn Translation.leaves_alone(self, phrase: Str) -> Bool {
  term = vocabulary.parse(phrase) else return true
  @left_alone.has(term.kind())
}

pub fn Translation.phrase(self, phrase: Str) -> Text {
  // **Unchanged.** Nothing is rewritten but a direction of a kind that's being translated.
  claim if @leaves_alone(phrase) { result == phrase }

  // **Rewritten.** Any other phrase comes out as one that reads as the turned direction.
  claim if vocabulary.parse(phrase) is some(term) and not @left_alone.has(term.kind()) {
    vocabulary.parse(result) == term.seen_in(@view)
  }

  term = vocabulary.parse(phrase) else return phrase
  seen = term.seen_in(@view)
  if @left_alone.has(term.kind()) or seen == term { phrase } else { seen.written_like(phrase) }
}
