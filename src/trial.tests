import ./walking { best_heading }

const now = Moment.epoch()

fn sample(condition: Condition, seed: u64) -> Trial {
  var rng = random.new(seed)
  Trial(condition, edit rng, now)
}

test "a shortest route arrives, and nothing undoes that" (condition: Condition, seed: u64) {
  var trial = sample(condition, seed)
  for _ in 0..town.route_length { expect trial.go(:toward(best_heading(trial)), now) }

  trial.stop(:guide_left, now + 1s)
  expect trial.ending == Ending { outcome: :arrived, at: now }
  expect trial.walker.square == trial.town.streets.destination
  expect trial.score.wrong_turns == 0
}

test "a blocked walker stays put" (condition: Condition, seed: u64) {
  var trial = sample(condition, seed)
  expect not trial.go(:onto(trial.view_of(:walker).square(trial.town.sites[0].square)), now)
  expect trial.walker == trial.town.start
  expect (trial.score.bumps, trial.score.steps) == (1, 0)
}

test "a place keeps its meaning in both directions" (seed: u64, place: grid.Square) {
  var trial = sample(each(Condition.rotated_full, :mirrored_full), seed)
  guides = trial.view_of(:guide).square(place).name()
  walkers = trial.view_of(:walker).square(place).name()
  expect trial.say(:guide, guides) == walkers
  expect trial.say(:walker, walkers) == guides
  expect trial.score.messages == 2
}
