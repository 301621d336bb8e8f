// Parses the lines that callers send. README.md lists the commands.
import ./booking { ParticipantId }
import ./grid { Move }
import ./rejection { Rejection }
import ./trial { RoundNumber }
import ./vocabulary

pub const max_line_size = 1_024

// A connection's first line. A walk-in has no code.
pub type Opening = join(code: Text?) | lab(token: Text)

// A volunteer's later lines.
pub type Command = say(Text) | go(Move) | map | next | quit

// A researcher's later lines.
pub type Query =
  | report(round: RoundNumber?)
  | trials
  | transcript(trial: Int)
  | maps(trial: Int)
  | book(guide: ParticipantId, walker: ParticipantId, rounds: RoundNumber)
  | bookings
  | cancel(booking: Int)
  | quit

pub fn parse_opening(line: [u8]) -> Opening {
  (verb, rest) = cut_verb(line)
  match (verb[..], rest.trim()) {
    ("JOIN", "") => :join(none)
    ("JOIN", code) => :join(code.upper_ascii())
    ("LAB", token) => :lab(token)
    else => fail Rejection.unknown
  }
}

pub fn parse_command(line: [u8]) -> Command {
  (verb, rest) = cut_verb(line)
  match (verb[..], rest.trim()) {
    ("SAY", message) if message != "" => :say(rest)
    ("GO", way) => :go(parse_move(way) else fail Rejection.move)
    ("MAP", "") => :map
    ("NEXT", "") => :next
    ("QUIT", "") => :quit
    else => fail Rejection.unknown
  }
}

pub fn parse_query(line: [u8]) -> Query {
  (verb, rest) = cut_verb(line)
  match (verb[..], rest.trim()) {
    ("REPORT", "") => :report(none)
    ("REPORT", round) => :report(some(parse_round(round) else fail Rejection.unknown))
    ("TRIALS", "") => :trials
    ("TRANSCRIPT", number) => :transcript(parse_number(number))
    ("MAPS", number) => :maps(parse_number(number))
    ("BOOK", details) => parse_booking(details) else fail Rejection.booking
    ("BOOKINGS", "") => :bookings
    ("CANCEL", number) => :cancel(parse_number(number))
    ("QUIT", "") => :quit
    else => fail Rejection.unknown
  }
}

fn parse_number(word: Str) -> Int { word.parse_digits(10) else fail Rejection.missing }

fn parse_booking(details: Str) -> Query? {
  [guide, walker, rounds] = details.words().list() else return none
  :book(try ParticipantId.of(guide), try ParticipantId.of(walker), try parse_round(rounds))
}

fn parse_round(word: Str) -> RoundNumber? { RoundNumber.of(try word.parse_digits(10)) }

// A move is either a direction that the relay translates, or a word that's the same on every map.
pub fn parse_move(way: Str) -> Move? {
  match way.lower_ascii() {
    "forward" => :forward
    "back" => :back
    else => (try vocabulary.parse(way)).as_move()
  }
}

// Returns the first word in capitals, and all that follows the space after it.
fn cut_verb(line: [u8]) -> (Text, Str) {
  text = line.utf8() else fail Rejection.text

  // With a control character, a message could redraw a partner's map or pass for the relay's words.
  if text.chars.any(c => c != '\t' and c.is_unsafe_to_print()) { fail Rejection.text }
  (verb, rest) = text.trim_start().cut(' ')
  (verb.upper_ascii(), rest else "")
}
