// Plays a walk that starts 5 steps away: + is a step closer, - one away, x a bump and m a message.
fn play(walk: Str) -> Score {
  var score = Score(5)
  for event in walk.bytes {
    match event {
      '+' => score.move(score.distance - 1)
      '-' => score.move(score.distance + 1)
      'x' => score.move(none)
      'm' => score.message()
      else => panic("that's no event")
    }
  }

  score
}

test "a shortest route costs nothing, however much the pair talks" {
  score = play("mm++m+++")
  expect (score.steps, score.messages) == (5, 3)
  expect (score.wrong_turns, score.extra_steps(), score.recovery_messages) == (0, 0, 0)
}

test "walking on in the wrong direction is one wrong turn" {
  score = play("m+---mm+++m+m+++")
  expect (score.wrong_turns, score.extra_steps()) == (1, 6)
  expect (score.recoveries, score.recovery_messages, score.messages) == (1, 3, 5)
}

test "a second wrong turn on the way back belongs to the same detour" {
  score = play("--m+-m+++")
  expect (score.wrong_turns, score.recoveries, score.recovery_messages) == (2, 1, 2)
}

test "a bump is a wrong turn, but no step" {
  score = play("xxm+x+")
  expect (score.wrong_turns, score.bumps, score.extra_steps()) == (2, 3, 0)
  expect (score.recoveries, score.recovery_messages) == (2, 1)
}

test "messages that led to no recovery are counted apart" {
  score = play("-m++-mm+")
  expect (score.recoveries, score.recovery_messages, score.unrecovered_messages()) == (1, 1, 2)
}

test "a list of events is scored as it would be while it happened" {
  events: List<Event> = [:step(6), :message, :step(5), :bump, :step(4), :step(5), :message]
  expect Walk { shortest: 5, events }.score() == play("-m+x+-m")
}
