import ./walking { best_heading, neighboring_building }

const now = Moment.epoch()

fn sample(condition: Condition, seed: u64) -> Trial {
  var rng = random.new(seed)
  Trial(condition, edit rng, now)
}

test "a shortest route arrives, and nothing undoes that" (condition: Condition, seed: u64) {
  var trial = sample(condition, seed)
  for _ in 0..town.route_length { expect trial.go(:toward(best_heading(trial)), now) }

  trial.stop(:guide_left, now + 1s)
  expect trial.ending == Ending { outcome: :arrived, at: now }
  expect trial.walker.square == trial.town.streets.destination
  expect trial.score.wrong_turns == 0
}

test "a blocked walker stays put" (condition: Condition, seed: u64) {
  var trial = sample(condition, seed)
  if neighboring_building(trial) is none { expect trial.go(:toward(best_heading(trial)), now) }
  building = neighboring_building(trial) else panic("a road runs past a block")
  (pose, steps) = (trial.walker, trial.score.steps)
  expect not trial.go(:onto(building), now)
  expect trial.walker == pose
  expect (trial.score.bumps, trial.score.steps) == (1, steps)
}

test "a place keeps its meaning in both directions" (seed: u64, place: grid.Square) {
  var trial = sample(each(Condition.rotated_full, :mirrored_full), seed)
  guides = trial.view_of(:guide).square(place).name()
  walkers = trial.view_of(:walker).square(place).name()
  expect trial.say(:guide, guides) == walkers
  expect trial.say(:walker, walkers) == guides
  expect trial.score.messages == 2
}
