const now = Moment.epoch()

fn sample(condition: Condition, seed: u64) -> Trial {
  var rng = random.new(seed)
  Trial(condition, edit rng, now)
}

// The heading, on the walker's map, of a step along a shortest route.
fn Trial.best_heading(self) -> grid.Heading {
  heading = grid.Heading.all.first_where(heading => {
    @walker.square.neighbor(heading) is some(next)
      and @town.streets.distance(next) == @score.distance - 1
  }) else panic("every street leads to the destination")

  @view_of(:walker).heading(heading)
}

test "a shortest route arrives, and nothing undoes that" (condition: Condition, seed: u64) {
  var trial = sample(condition, seed)
  for _ in 0..town.route_length { expect trial.go(:toward(trial.best_heading()), now) }

  trial.stop(:guide_left, now + 1s)
  expect trial.ending == Ending { outcome: :arrived, at: now }
  expect trial.walker.square == trial.town.streets.destination
  expect trial.score.wrong_turns == 0
}

test "a blocked walker stays put" (condition: Condition, seed: u64) {
  var trial = sample(condition, seed)
  expect not trial.go(:onto(trial.view_of(:walker).square(trial.town.sites[0].square)), now)
  expect trial.walker == trial.town.start
  expect (trial.score.bumps, trial.score.steps) == (1, 0)
}

test "a place keeps its meaning in both directions" (seed: u64, place: grid.Square) {
  var trial = sample(each(Condition.rotated_full, :mirrored_full), seed)
  guides = trial.view_of(:guide).square(place).name()
  walkers = trial.view_of(:walker).square(place).name()
  expect trial.say(:guide, guides) == walkers
  expect trial.say(:walker, walkers) == guides
  expect trial.score.messages == 2
}
