// The experiment's saved records, and the rules that every change to them has to follow.
import server/saved_state
import server/store
import ./trial { Role, Trial }

// A volunteer's place in the experiment. Trials are numbered from 1, and a guide who is waiting
// has a seat in the one that will begin next.
pub data Seat { trial: Int, role: Role }

pub type State {
  is_guide_waiting: Bool = false,
  pub readonly trials: store.Table<Int, Trial> = store.Table(),
}

pub State is store.Tables

pub const database = saved_state.Database<State>.new()

pub State is saved_state.Stored {
  fn rules(_before: State, _after: State, edit _tx: saved_state.Tx) {}
}

// The first of each two callers waits as the guide, and the second begins the trial as its walker.
pub fn State.join(edit self, now: Moment) -> Seat {
  number = @trials.size() + 1
  if not @is_guide_waiting {
    @is_guide_waiting = true
    return Seat { trial: number, role: :guide }
  }

  @is_guide_waiting = false
  @trials.insert(number, Trial { started: now })
  Seat { trial: number, role: :walker }
}
