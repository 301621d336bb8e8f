// How a trial has to follow from its transcript. State.rules proves that each change keeps it so.
part of state

spec fn State.follows_from(self, before: State) -> Bool {
  every number: Int {
    @trial_follows_from(before, number) and every at: Int {
      if @entries.row((number, at)) != before.entries.row((number, at)) {
        @trials.row(number) is some(trial)
          and before.trials.row(number) is some(was)
          and at == trial.length() == was.length() + 1
      }
    }
  }
}

// A trial begins with nothing counted, and is never removed or set up again. After that, a change
// either leaves its score and its walker alone, or counts its transcript's new last line.
spec fn State.trial_follows_from(self, before: State, number: Int) -> Bool {
  trial = @trials.row(number) else return before.trials.row(number) is none
  was = before.trials.row(number)
    else return trial.score == Score(town.route_length) and trial.walker == trial.town.start
  if not trial.has_setup_of(was) { return false }
  if trial.score == was.score { return trial.walker == was.walker }
  entry = @last_entry(number) else return false
  if entry.action is :bumped(move) and not meets_wall(was, move) { return false }
  was.score.after(entry.action.event()) == trial.score
    and trial.walker_on_own_map()
      == if entry.action is :stepped(_, reached, _) { reached } else { was.walker_on_own_map() }
}

// **Fair bumps.** A walker is charged one only for trying a single step, with no street that way.
spec fn meets_wall(trial: Trial, move: Move) -> Bool {
  from = trial.walker_on_own_map()
  routes.step_on_map(trial.town.streets, trial.view_of(:walker), from, move) is none
    and from.is_one_step(move)
}

spec fn Action.event(self) -> Event {
  match self {
    :said(_, _, _) => :message
    :stepped(_, _, distance) => :step(distance)
    :bumped(_) => :bump
  }
}

// The last line of this trial's transcript.
spec fn State.last_entry(self, number: Int) -> Entry? {
  @entries.row((number, (try @trials.row(number)).length()))
}
