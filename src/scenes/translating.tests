// What a partner hears, for messages that are easy to misread but are accepted.
import server/scenarios
import ./client { receive, send, with_server }
import ./pairs { hang_up_both, pair_up }
import ./researcher { Row, turn_of }

with scenarios

// Pairs up until a trial has this condition and this turn, and leaves that one running.
fn begin_trial_in(condition: Str, degrees: Int) {
  for number in 1..=500 {
    _ = pair_up()
    if turn_of(number) == (condition, degrees) { return }
    hang_up_both()
  }

  panic("one of so many trials has them")
}

fn expect_heard_as(sent: Str, heard: Str) {
  expect send("guide", "SAY {sent}") == "OK\n"
  expect receive("walker") == "HEARD {heard}\n"
}

test "other rows and columns are relayed, even if their translation would be refused" {
  with_server(() => {
    begin_trial_in("rotated_full", 90)
    expect_heard_as("Follow row 2 to column A", "Follow column H to row 1")
    expect_heard_as("this column C", "this row 3")
    expect_heard_as("Not this. Row 3", "Not this. Column G")
    expect_heard_as("row 3-east", "column G-south")
    expect_heard_as("which column I'm in", "which column I'm in")
    expect_heard_as("row 3-row 5", "column G-column E")
    expect_heard_as("row 3 to 5", "column G to 5")
  })
}

test "a wording that isn't listed as unclear is relayed, even if it's misread" {
  with_server(() => {
    begin_trial_in("rotated_full", 90)
    expect_heard_as("go down the column a bit", "go down the row 1 bit")
    expect_heard_as("row 3 - 5", "column G - 5")
    expect_heard_as("go N 2 then up", "go N 2 then up")
  })
}

test "another hyphen doesn't turn two steps into a diagonal, or a diagonal into two steps" {
  with_server(() => {
    begin_trial_in("rotated_full", 90)
    expect_heard_as("Go east-north--then stop", "Go south-then-east--then stop")
    expect_heard_as("Go east-north-then stop", "Go south-then-east-then stop")
    expect_heard_as("C4-east-north", "F3-south-then-east")
    expect_heard_as("the north-east-facing road", "the south-east-facing road")
    expect_heard_as("north-east--south-west", "south-east--north-west")
    expect_heard_as("-north-east", "-south-east")
    expect_heard_as("north-east-north", "east-south-east")
    expect_heard_as("go-east-north-northeast--stop", "go-south-east-southeast--stop")
    expect_heard_as("north--east", "east--south")
    for (sent, heard) in [
      ("Heading north-east--towards the church", "Heading north-west--towards the church"),
      ("I went east-north--then stopped", "I went north-then-west--then stopped"),
    ] {
      expect send("walker", "SAY {sent}") == "OK\n"
      expect receive("guide") == "HEARD {heard}\n"
    }
  })
}

test "two steps beside another hyphen pass unchanged if compass words are left alone" {
  with_server(() => {
    begin_trial_in("rotated_raw_compass", 90)
    expect_heard_as("Go east-north--then stop", "Go east-north--then stop")
  })
}

test "any other left or right is taken for a direction" {
  with_server(() => {
    begin_trial_in("mirrored_full", 0)
    expect_heard_as("All clear, turn right", "All clear, turn left")
    expect_heard_as("the small right turn", "the small left turn")
    expect_heard_as("That's left of C4", "That's right of G4")
    expect_heard_as("3 steps left", "3 steps right")
    expect_heard_as("Right, now go north", "Left, now go north")
    expect_heard_as("Alright", "Alright")
  })
}
