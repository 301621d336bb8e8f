// All that a volunteer is shown of their trial. privacy.stet proves that it gives nothing away.
import ./drawing { Marks }
import ./grid { Heading, Square }
import ./rejection { Rejection }
import ./state { CallerId, Seat, State }
import ./trial { Role, Trial }

// A connection that has fallen behind catches up in batches, so that it needs little memory.
const entries_per_batch = 8

// How much of the trial one volunteer has been sent. It starts afresh after each round.
pub type Feed {
  pub readonly caller: CallerId,
  pub readonly seat: Seat,
  pub readonly last_trial: Int? = none,  // that of the round before
  pub readonly is_briefed: Bool = false,
  entries_read: Int = 0,
  pub readonly is_over: Bool = false,
}

pub fn Feed.new(caller: CallerId, seat: Seat) -> Feed { Feed { caller, seat } }

// The seat that the next lines are for, since a trial may have begun while the volunteer waited.
pub fn Feed.next_seat(self, state: State) -> Seat {
  if @seat.is_waiting() and state.seat_of(@caller) is some(seat) and seat.trial != @last_trial {
    seat
  } else {
    @seat
  }
}

pub fn Feed.is_behind(self, state: State) -> Bool {
  if state.has_replaced(@caller, @seat) { return true }
  trial = state.trials.get(@next_seat(state).trial) else return state.has_cancelled(@seat)
  not @is_briefed or @entries_read < trial.actions() or not trial.is_running()
}

// Returns the next lines to send.
pub fn Feed.advance(edit self, state: State) -> Text {
  if state.has_replaced(@caller, @seat) {
    @is_over = true
    return Rejection.replaced.reply()
  }

  @seat = @next_seat(state)
  trial = state.trials.get(@seat.trial) else {
    if not state.has_cancelled(@seat) { return "" }
    @is_over = true
    return "END interrupted\n"
  }

  var lines = if @is_briefed { "" } else { briefing(trial, @seat) }
  @is_briefed = true

  count = (trial.actions() - @entries_read).clamp(0, entries_per_batch)
  lines.add(List.filled_by(count, i => news_in(state, @seat, @entries_read + 1 + i)).join(""))
  @entries_read += count

  if trial.ending is some(ending) and @entries_read == trial.actions() {
    lines.add("END {ending.outcome.name}\n")
    if trial.is_played() and trial.next_round() is not none {
      lines.add("WAIT send NEXT when ready\n")
      self = Feed { caller: @caller, seat: @seat.waiting(), last_trial: @seat.trial }
    } else {
      @is_over = true
    }
  }

  lines
}

// What this entry of the transcript tells a volunteer, which is nothing unless their partner spoke.
fn news_in(state: State, seat: Seat, number: Int) -> Text {
  entry = state.entries.get((seat.trial, number)) else panic("each action has an entry")
  if entry.action is :said(writer, _, heard) and writer != seat.role {
    "HEARD {heard}\n"
  } else {
    ""
  }
}

fn briefing(trial: Trial, seat: Seat) -> Text {
  "START {seat.role.name} in trial {seat.trial}\n"
    + (if trial.round is some(round) { "INFO Round {round.number} of {round.last}.\n" } else { "" })
    + "INFO {task_of(seat.role)}\n"
    + "INFO {commands_of(seat.role)}\n"
    + "INFO Write compass words in full, and squares like C4. Left and right are the walker's own.\n"
    + "INFO Use left and right only as directions. Name rows and columns one at a time, like row 3 or column C.\n"
    + "INFO North is up. Key: {drawing.key()}\n"
    + map_of(trial, seat.role)
}

table task_of(role: Role) -> Str {
  :guide  => "Talk your partner to the *, which they can't see. They start at the arrow."
  :walker => "You are the arrow. Your partner knows where you have to go."
}

table commands_of(role: Role) -> Str {
  :guide  => "Send SAY and a message, MAP or QUIT."
  :walker => "Send GO and a direction for each step, SAY and a message, MAP or QUIT."
}

spec fn pointing(symbol: u8) -> Heading? {
  match symbol {
    '^' => :north
    '>' => :east
    'v' => :south
    '<' => :west
    else => none
  }
}

// The guide isn't shown where the walker has got to, so the pair has to talk to find a mistake.
pub fn map_of(trial: Trial, role: Role) -> Text {
  spec view = trial.view_of(role)
  spec streets = trial.town.streets
  spec arrow = view.pose(if role is :guide { trial.town.start } else { trial.walker })

  // **True maps.** The map has the town's streets as this volunteer holds them. Its one arrow is at
  // the start for the guide, and where the walker is now for the walker. Only the guide's has a *.
  claim every square: Square {
    drawing.shown_at(result, square) is some(symbol)
      and (symbol is '.' | '*' | '^' | '>' | 'v' | '<')
        == streets.has(view.inverse().square(square))
      and pointing(symbol) == (if square == arrow.square { some(arrow.facing) } else { none })
      and (symbol == '*') == (role is :guide and square == view.square(streets.destination))
  }

  marks = match role {
    :guide => Marks { walker: trial.town.start, destination: trial.town.streets.destination }
    :walker => Marks { walker: trial.walker, destination: none }
  }

  drawing.draw(trial.town, trial.view_of(role), marks)
}
