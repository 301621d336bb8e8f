// Proves that a Score has exactly the numbers that README.md defines. Those are defined here by
// looking over a whole walk, where a Score counts them as it goes. Only proofs and tests use this.
part of score

// A step says how far from the destination it left the walker.
pub type Event = step(Size) | bump | message

pub data Walk { shortest: Size, events: List<Event> }

// Returns none if the event can't happen next, as with a move after arriving.
pub fn Score.after(self, event: Event) -> Score? {
  var next = self
  match event {
    :step(distance) if 0 < @distance <= distance + 1 => next.move(distance)
    :bump if 0 < @distance => next.move(none)
    :message => next.message()
    else => return none
  }

  next
}

// ## Definitions
// Each `at` is a number of events so far, and so it's also the position of the next one.

spec fn Walk.distance(self, at: Int) -> Int {
  if at <= 0 { return @shortest }
  if @events.get(at - 1) is some(:step(distance)) { distance } else { @distance(at - 1) }
}

// The closest that the walker has ever been.
spec fn Walk.closest(self, at: Int) -> Int {
  claim result <= @distance(at)

  if at <= 0 { @shortest } else { min(@closest(at - 1), @distance(at)) }
}

spec fn Walk.is_message(self, at: Int) -> Bool { @events.get(at) == :message }

// True of a move that brings the walker no closer.
spec fn Walk.is_mistake(self, at: Int) -> Bool {
  not @is_message(at) and @distance(at + 1) >= @distance(at)
}

spec fn Walk.follows_mistake(self, at: Int) -> Bool {
  at > 0 and if @is_message(at - 1) { @follows_mistake(at - 1) } else { @is_mistake(at - 1) }
}

// True from a mistake until the walker is closer than ever before.
spec fn Walk.is_lost(self, at: Int) -> Bool {
  any earlier in 0..at { @is_mistake(earlier) and @closest(at) == @closest(earlier) }
}

spec fn Walk.wrong_turns(self, end: Int) -> Int {
  range_list(0, end).count(at => @is_mistake(at) and not @follows_mistake(at))
}

spec fn Walk.recoveries(self, end: Int) -> Int {
  range_list(0, end).count(at => @is_lost(at) and @closest(at + 1) < @closest(at))
}

spec fn Walk.recovery_messages(self, end: Int) -> Int {
  range_list(0, end).count(at => @is_message(at) and @is_lost(at) and @closest(end) < @closest(at))
}

spec fn Walk.unrecovered_messages(self, end: Int) -> Int {
  range_list(0, end).count(at => @is_message(at) and @is_lost(at) and @closest(end) == @closest(at))
}

spec fn Score.is_exact(self, walk: Walk, end: Size) -> Bool {
  @shortest == walk.shortest
    and @distance == walk.distance(end)
    and @steps == range_list(0, end).count(at => walk.events.get(at) is some(:step(_)))
    and @bumps == range_list(0, end).count(at => walk.events.get(at) == :bump)
    and @messages == range_list(0, end).count(at => walk.is_message(at))
    and @wrong_turns == walk.wrong_turns(end)
    and @recoveries == walk.recoveries(end)
    and @recovery_messages == walk.recovery_messages(end)
    and @unrecovered_messages() == walk.unrecovered_messages(end)
}

// ## The proof

// **Exact scores.** Counting any walk's events in turn gives the numbers that are defined above.
pub fn Walk.score(self) -> Score {
  claim result.is_exact(self, @events.size)

  var score = Score(@shortest)
  for at, event in @events {
    invariant score.is_exact(self, at)
    invariant score.was_last_move_wrong == @follows_mistake(at)
    invariant (score.detour is not none) == @is_lost(at)
    invariant (score.detour?.distance else score.distance) == @closest(at)

    score = score.after(event) else panic("each event can follow those before it")
    proof lost_follows(self, at)
    proof messages_follow(self, at)
  }

  score
}

proof fn only_gets_closer(walk: Walk, end: Int) {
  claim every at in 0..=end { walk.closest(end) <= walk.closest(at) }

  if end > 0 { only_gets_closer(walk, end - 1) }
}

proof fn lost_follows(walk: Walk, at: Int) {
  require at >= 0
  claim walk.is_lost(at + 1)
    == (walk.closest(at + 1) == walk.closest(at) and (walk.is_lost(at) or walk.is_mistake(at)))

  only_gets_closer(walk, at)
}

// Getting closer than ever turns the unrecovered messages into recovery messages.
proof fn messages_follow(walk: Walk, at: Int) {
  require at >= 0
  claim if walk.closest(at + 1) < walk.closest(at) {
    walk.recovery_messages(at + 1) == walk.recovery_messages(at) + walk.unrecovered_messages(at)
      and walk.unrecovered_messages(at + 1) == 0
  } else {
    walk.recovery_messages(at + 1) == walk.recovery_messages(at)
      and walk.unrecovered_messages(at + 1)
        == walk.unrecovered_messages(at) + Int(walk.is_message(at) and walk.is_lost(at))
  }

  only_gets_closer(walk, at)
}
