// How long a volunteer may go without sending a line, before they count as having left.

// Silence counts from a caller's last line, so the first of these has to be well under the second,
// or a guide who had waited long could be dropped just as their trial began.
const max_silence_waiting = 30m
const max_silence_in_trial = 1h

pub type Silence { began_at: MonotonicTime, excused: Duration = 0s }

// One that begins now.
pub fn Silence.new() -> Silence { Silence { began_at: Clock.monotonic() } }

// The silence that a round ends with isn't held against the wait for the next.
pub fn Silence.end_round(edit self) { @excused = Clock.monotonic() - @began_at }

// How long it may last in all.
pub fn Silence.limit(self, is_in_trial: Bool) -> Duration {
  if is_in_trial { max_silence_in_trial } else { max_silence_waiting + @excused }
}
