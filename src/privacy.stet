// Proves that a volunteer learns nothing that would spoil the experiment. Each proof takes two
// worlds that differ in any way but in what the volunteer may know, and shows that they're told the
// same in both. Nothing calls this code.
import ./feed { Feed }
import ./grid { Move, Pose, Square }
import ./rejection { Rejection }
import ./state { Seat, State }
import ./trial { Role, Trial }

// ## What a volunteer may know
// Neither may know the condition, their partner's view or the score. The guide may not know where
// the walker is now, and the walker may not know the destination or how far off it is.

spec fn has_same_map(a: Trial, b: Trial, role: Role) -> Bool {
  a.view_of(role) == b.view_of(role)
    and a.town.sites == b.town.sites
    and every square: Square { a.town.streets.has(square) == b.town.streets.has(square) }
    and match role {
      :guide =>
        a.town.start == b.town.start and a.town.streets.destination == b.town.streets.destination
      :walker => a.walker == b.walker
    }
}

spec fn has_same_trial(a: State, b: State, seat: Seat) -> Bool {
  match (a.trials.row(seat.trial), b.trials.row(seat.trial)) {
    (some(first), some(second)) => has_same_map(first, second, seat.role)
      and first.round == second.round
      and first.ending?.outcome == second.ending?.outcome
    (none, none) => true
    else => false
  }
}

// Of the transcript, they may know only their partner's messages, as those were translated.
spec fn heard_in(state: State, seat: Seat, number: Int) -> Text? {
  :said(writer, _, heard) = (try state.entries.row((seat.trial, number))).action else return none
  if writer == seat.role { none } else { heard }
}

// The transcripts are as long as each other only so that they're sent in the same batches.
spec fn has_same_messages(a: State, b: State, seat: Seat) -> Bool {
  a.trials.row(seat.trial).map(trial => trial.length())
      == b.trials.row(seat.trial).map(trial => trial.length())
    and every number: Int { heard_in(a, seat, number) == heard_in(b, seat, number) }
}

// ## What they're told

// The reply to MAP.
pub proof fn map_hides_the_rest(a: Trial, b: Trial, role: Role) {
  require has_same_map(a, b, role)
  claim feed.map_of(a, role) == feed.map_of(b, role)
}

// The briefing, the HEARD lines and the END. A participant who rejoins gets a new Feed, so this
// covers them too. The worlds may differ in whether the partner is away, or has rejoined.
pub fn feed_hides_the_rest(a: State, b: State, shown: Feed) -> ProofOnly<Bool> fails nothing {
  proved require a.has_replaced(shown.caller, shown.seat)
    == b.has_replaced(shown.caller, shown.seat)
  proved require shown.next_seat(a) == shown.next_seat(b)
  proved require a.has_cancelled(shown.next_seat(a)) == b.has_cancelled(shown.next_seat(a))
  proved require has_same_trial(a, b, shown.next_seat(a))
  proved require has_same_messages(a, b, shown.next_seat(a))
  claim result

  var first = copy shown, second = copy shown
  (first_lines, second_lines) = (first.advance(a), second.advance(b))
  proof_only(first_lines == second_lines and first == second)
}

type Answer = said | moved(Pose?) | refused(Rejection)

// The reply to SAY or GO.
pub fn answers_hide_the_rest(
  edit a: State,
  edit b: State,
  seat: Seat,
  move: Move?,
  message: Str,
  now: Moment,
) -> ProofOnly<Bool> fails nothing {
  proved require has_same_trial(a, b, seat)
  claim result

  (first, second) =
    (answer(edit a, seat, move, message, now), answer(edit b, seat, move, message, now))
  proof_only(first == second)
}

fn answer(edit state: State, seat: Seat, move: Move?, message: Str, now: Moment) -> Answer {
  {
    if move is some(way) { return :moved(state.go(seat, way, now)) }
    state.say(seat, message, now)
    :said
  } catch reason {
    :refused(reason)
  }
}
