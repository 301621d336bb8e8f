import error
import system { FakeDisk }
import server/rules
import ./plain
import ./walking { best_heading, neighboring_building }

const now = Moment.epoch()

fn caller_id(number: Int) -> CallerId { uuid.v4(List.filled(16, u8(number))) }

test "every nine pairs in a row fill the nine conditions" (seed: u32) {
  var state = State {}
  for caller in 0..54 {
    _ = state.join(caller_id(caller), u64(Int(seed) + caller), now)
  }

  assigned = state.trials.all().values().map(trial => trial.condition)
  expect assigned.size == 27
  for block in assigned.chunks(9) { expect Set.of(block).size == 9 }
}

const guide = Seat { trial: 1, role: :guide }
const walker = Seat { trial: 1, role: :walker }

fn one_pair() -> State {
  var state = State {}
  for caller in 0..2 { _ = state.join(caller_id(caller), 1, now) }

  state
}

test "a trial ends with its last allowed action" {
  var state = one_pair()
  for _ in 0..max_actions { state.say(guide, "hello", now) }

  expect state.trial_of(guide).ending?.outcome == :exhausted
  expect state.say(guide, "hello", now) fails :over
  expect state.go(walker, :forward, now) fails :over
  expect state.entries.size() == max_actions
}

test "moves count toward the limit, and arriving with the last one is still arriving" {
  var state = one_pair()
  is_in_time = each(true, false)
  bumps = max_actions - town.route_length + if is_in_time { 0 } else { 1 }
  while neighboring_building(state.trial_of(walker)) is none {
    _ = state.go(walker, :toward(best_heading(state.trial_of(walker))), now)
  }

  building = neighboring_building(state.trial_of(walker)) else panic("they've walked to one")
  for _ in 0..bumps { _ = state.go(walker, :onto(building), now) }

  while state.trial_of(walker).is_running() {
    _ = state.go(walker, :toward(best_heading(state.trial_of(walker))), now)
  }

  expect state.entries.size() == max_actions
  expect state.trial_of(walker).ending?.outcome == if is_in_time { :arrived } else { :exhausted }
}

test "a square that isn't a neighbor doesn't use up a trial's last action" {
  var state = one_pair()
  for _ in 1..max_actions { state.say(guide, "hello", now) }

  trial = state.trial_of(walker)
  own_square = Move.onto(trial.view_of(:walker).square(trial.walker.square))
  expect state.go(walker, own_square, now) fails :far
  state.say(guide, "hello", now)
  expect state.go(walker, own_square, now) fails :over
}

// ## Unclear messages

// Each slot lists its choices, with | between them. This sends every message that has one choice
// from each slot, in order.
fn expect_refusals_to_match_model(slots: [Str]) {
  var messages: List<Text> = [""]
  for slot in slots {
    messages = messages.flat_map(start => slot.split('|').map(choice => start + choice))
  }

  begun = one_pair()
  for message in messages {
    var state = copy begun
    answer: Text = {
      state.say(guide, message, now)
      "relayed"
    } catch reason {
      reason.name
    }

    expected: Text = if plain.is_unclear(message) { "unclear" } else { "relayed" }
    expect "{message}: {answer}" == "{message}: {expected}"
    expect state.entries.size() == Int(answer == "relayed")
  }

  expect 0 < messages.count(message => plain.is_unclear(message)) < messages.size
}

const references = "row 1|row 2|row 3|row 4|row 5|row 6|row 7|row 8|Row 9|column a|column B|"
  + "column C|column d|column E|column F|column G|column H|COLUMN I"

const near_references = "row|row 0|row 12|row3|rows 3|column J|column I'm|column i’d|column is|A1"
const gaps = " |\t|  |\u{a0}| \u{3000}||, |. |-|_| the "

test "a row, column A or column I is refused just when a word that points comes straight before" {
  expect_refusals_to_match_model([
    "|go north-|é",
    "this|That|WHICH|same|that's|the|all",
    " ",
    "{references}|{near_references}",
    "| steps|'s end|th",
  ])
  expect_refusals_to_match_model(["this|same", gaps, "row|column", gaps, "2|A|I|I'll|i.e.|C"])
}

const range_ends =
  "1|2|3|4|5|6|7|8|9|a|B|c|D|e|F|g|H|I|" + "|0|10|5th|J|é|E4|east|row 5|column E|I'm|i’d|e.g|5's"

test "a row or a column is refused just when a hyphen joins it to a lone digit or letter" {
  lines = "{references}|{near_references}"
  expect_refusals_to_match_model([lines, "-", range_ends, "| now"])
  expect_refusals_to_match_model(["|Take ", range_ends, "-", lines])

  joints = "-|--| -|- | - |–|/|| to "
  expect_refusals_to_match_model(["|north-", "row|column", gaps, "3|C", joints, "5|E", "|-7"])
  expect_refusals_to_match_model(["3|C", joints, "row 5|column E"])
}

test "right is refused just when a word of agreement comes straight before" {
  expect_refusals_to_match_model([
    "|Is |sm|é|“|north-|row 3 ",
    "that|That's|THAT’S|thats|All|you're|You’re|this|what's|that'll|that s|that,s|your|we're|turn",
    gaps,
    "right|RIGHT|left|rights|righthand",
    "|?|-hand|é",
  ])
}

test "an unclear wording is found wherever it stands, and whatever else is in the message" {
  words = "this|all|that's|right|left|row|column|row 3|5|A|I'm|north"
  expect_refusals_to_match_model([words, " |-", words, " |-|, ", words, "| right|-C"])
}

// ## The store's rules

type Tampering = extra_pair | revived_trial | removed_entry

test "the store refuses a change that breaks a rule"
    with Fs, Disk, FileInfo, FileControl = FakeDisk.new() {
  tampering = each(Tampering.all)
  with saved_state.Store = database.open_in("data", saved_state.Options {}) {
    running = database.change(rules.no_caller(), (state, _) => {
      for caller in 0..2 { _ = state.join(caller_id(caller), 1, now) }

      state.say(guide, "hello", now)
      trial = state.trial_of(guide)
      state.leave(caller_id(0), :left, now)
      trial
    })

    expect database.change(rules.no_caller(), (state, tx) => {
      tx.skip_proof()
      match tampering {
        :extra_pair => state.trials.insert(2, running)
        :revived_trial => state.trials.put(1, running)
        :removed_entry => state.entries.remove((1, 1))
      }
    }) fails error.Error { status: 500, .. }
  }
}
