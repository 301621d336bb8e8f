// A pair that the lab has booked, and the codes that let them in.
import clock
import server/store

const max_id_size = 20
const code_size = 12
const max_rounds = 20

pub type RoundNumber = Int where 1 <= it <= max_rounds

pub type ParticipantId = Text where is_participant_id(it)

fn is_participant_id(text: Str) -> Bool {
  1 <= text.size <= max_id_size
    and text[0].is_letter()
    and text.bytes.all(byte => byte.is_letter() or byte.is_digit())
}

pub data Participant { id: ParticipantId, code: Text }

pub fn Participant.with_new_code(take id: ParticipantId) -> Participant {
  var code = ""
  for _ in 0..code_size { code.push('A' + u8(clock.random_id(26))) }

  Participant { id, code }
}

pub type Booking {
  pub readonly guide: Participant,
  pub readonly walker: Participant,
  pub readonly rounds: RoundNumber,
}

pub Booking is store.Row

pub fn Booking.new(
  take guide: Participant,
  take walker: Participant,
  rounds: RoundNumber,
) -> Booking {
  require guide.code != walker.code

  Booking { guide, walker, rounds }
}

pub type Status = booked | begun | finished | abandoned
