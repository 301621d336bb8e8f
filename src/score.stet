// What the lab measures of one walk. It all follows from the walker's distance to the destination.
//
// A mistake is a move that brings the walker no closer, and a run of them is one wrong turn. A
// mistake begins a detour, which lasts until the walker is closer than they've ever been.
part measures

import server/store

// `distance` is how far the walker had to go when they went wrong.
data Detour { distance: Size, messages: Size = 0 }

pub type Score {
  pub readonly shortest: Size,
  pub readonly distance: Size,
  pub readonly steps: Size = 0,
  pub readonly bumps: Size = 0,
  pub readonly wrong_turns: Size = 0,
  pub readonly messages: Size = 0,
  pub readonly recoveries: Size = 0,         // detours that have ended
  pub readonly recovery_messages: Size = 0,  // messages during those
  was_last_move_wrong: Bool = false,
  detour: Detour? = none,
}
  // **Fair scores.** A walker has no wrong turns exactly when they've wasted no move, and then they
  // have needed no message to recover.
  claim (@wrong_turns == 0) == (@steps + @distance == @shortest and @bumps == 0)
  claim if @wrong_turns == 0 { @recovery_messages == 0 }

  claim @steps + @distance >= @shortest
  claim @recoveries + (if @detour is none { 0 } else { 1 }) <= @wrong_turns
  claim @recovery_messages + (@detour?.messages else 0) <= @messages
  claim if @detour is some(detour) {
    0 < detour.distance <= @distance
  } else {
    not @was_last_move_wrong
  }

pub Score is store.Row

pub fn Score.new(shortest: Size) -> Score { Score { shortest, distance: shortest } }

// The steps beyond a shortest route, if the walker made no more mistakes from here.
pub fn Score.extra_steps(self) -> Int { @steps + @distance - @shortest }

// The messages during a detour that hasn't ended.
pub fn Score.unrecovered_messages(self) -> Size { @detour?.messages else 0 }

// Counts a move. `reached` is the distance of the street that it led to, or none if it was blocked.
pub fn Score.move(edit self, reached: Size?) {
  require @distance > 0 and (reached else @distance) >= @distance - 1

  distance = reached else @distance
  is_mistake = distance >= @distance
  if is_mistake {
    if not @was_last_move_wrong { @wrong_turns += 1 }
    if @detour is none { @detour = Detour { distance: @distance } }
  } else if @detour is some(detour) and distance < detour.distance {
    @recoveries += 1
    @recovery_messages += detour.messages
    @detour = none
  }

  if reached is none { @bumps += 1 } else { @steps += 1 }
  @was_last_move_wrong = is_mistake
  @distance = distance
}

// Counts a message from either of the pair.
pub fn Score.message(edit self) {
  @messages += 1
  if edit @detour is some(detour) { detour.messages += 1 }
}
