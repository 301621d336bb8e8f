// The experiment's saved records, and the rules that every change to them has to follow.
import random
import server/saved_state
import server/store
import ./condition { Condition }
import ./trial { Role, Trial }

// A volunteer's place in the experiment. Trials are numbered from 1, and a guide who is waiting
// has a seat in the one that will begin next.
pub data Seat { trial: Int, role: Role }

pub data TrialIndexes { condition: store.Index<Text> }

pub TrialIndexes is store.Indexes<Int, Trial> {
  fn add_keys(edit self, _number: Int, trial: Trial) { @condition.add(trial.condition.name) }
}

pub type State {
  is_guide_waiting: Bool = false,
  pub readonly trials: store.Table<Int, Trial, store.InMemory, TrialIndexes> = store.Table(),
}

pub State is store.Tables

pub const database = saved_state.Database<State>.new()

pub State is saved_state.Stored {
  fn rules(_before: State, after: State, edit tx: saved_state.Tx) {
    is_balanced = condition.is_balanced(after.pair_counts())
    tx.guard_rule("no condition has two more pairs than another", is_balanced)
  }
}

fn State.pair_counts(self) -> condition.Counts {
  Condition.all.map(each => @trials.count_by(it => it.condition, each.name))
}

// The first of each two callers waits as the guide, and the second begins the trial as its walker.
pub fn State.join(edit self, seed: u64, now: Moment) -> Seat {
  number = @trials.size() + 1
  if not @is_guide_waiting {
    @is_guide_waiting = true
    return Seat { trial: number, role: :guide }
  }

  @is_guide_waiting = false
  var rng = random.new(seed)
  assigned = condition.assign(@pair_counts(), edit rng)
  @trials.insert(number, Trial(assigned, edit rng, now))
  Seat { trial: number, role: :walker }
}
