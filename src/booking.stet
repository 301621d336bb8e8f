// A pair that the lab has booked, and the codes that let them in.
import clock
import server/store
import ./state { CallerId }
import ./trial { Role, RoundNumber, Trial }

const max_id_size = 20
const code_size = 12

pub type ParticipantId = Text where is_participant_id(it)

fn is_participant_id(text: Str) -> Bool {
  1 <= text.size <= max_id_size
    and text[0].is_letter()
    and text.bytes.all(byte => byte.is_letter() or byte.is_digit())
}

// `caller` is the last connection that joined with the code, and may have closed since.
pub data Participant { id: ParticipantId, code: Text, caller: CallerId? = none }

pub fn Participant.with_new_code(take id: ParticipantId) -> Participant {
  var code = ""
  for _ in 0..code_size { code.push('A' + u8(clock.random_id(26))) }

  Participant { id, code }
}

pub type Booking {
  pub readonly guide: Participant,
  pub readonly walker: Participant,
  pub readonly rounds: RoundNumber,
  pub latest_trial: Int? = none,
  pub readonly is_cancelled: Bool = false,
}

pub Booking is store.Row

pub fn Booking.new(
  take guide: Participant,
  take walker: Participant,
  rounds: RoundNumber,
) -> Booking {
  require guide.code != walker.code

  Booking { guide, walker, rounds }
}

pub fn Booking.role_of(self, code: Str) -> Role {
  if code == @guide.code { :guide } else { :walker }
}

pub fn Booking.caller(self, role: Role) -> CallerId? {
  if role is :guide { @guide.caller } else { @walker.caller }
}

pub fn Booking.set_caller(edit self, role: Role, caller: CallerId) {
  if role is :guide { @guide.caller = caller } else { @walker.caller = caller }
}

pub fn Booking.cancel(edit self) { @is_cancelled = true }

// ## Progress
// How far a pair has got isn't saved, since it all follows from their latest trial.

pub type Status = booked | begun | finished | abandoned | cancelled

pub fn Booking.status_after(self, latest: Trial?) -> Status {
  if @is_cancelled { return :cancelled }
  trial = latest else return :booked
  if trial.is_running() or trial.next_round() is not none { return :begun }
  if trial.is_played() { :finished } else { :abandoned }
}

pub fn played_after(latest: Trial?) -> Int {
  trial = latest else return 0
  round = trial.round else panic("a booking's trials are rounds")
  if trial.is_played() { round.number } else { round.number - 1 }
}
