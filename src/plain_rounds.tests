// A plain model of booked pairs, written from README.md. It shares no code with the relay, and
// leaves maps and measures to plain.tests. Person 0 guides person 1, 2 guides 3, and so on.

const roles: List<Text> = ["guide", "walker"]

// Marks where the relay hangs up.
pub const closed = "(closed)"

pub data Person { connection: Text? = none, is_ready: Bool = false, heard: Text = "" }

// `trial` is the position of the one that's running.
pub data Pair { rounds: Int, played: Int = 0, status: Text = "booked", trial: Int? = none }

pub data TrialRow { pair: Int, round: Int, outcome: Text = "running", rejoins: Int = 0 }

pub data Absence { person: Int, minutes: Int = 0, has_tried: Bool = false }

pub data Lab {
  pairs: List<Pair> = [],
  people: List<Person> = [],
  trials: List<TrialRow> = [],
  absences: List<Absence> = [],
  sent: Map<Text, Text> = Map(),  // to each connection, since the test last looked
}

pub fn Lab.book(edit self, rounds: Int) {
  @pairs.push(Pair { rounds })
  @people += [Person {}, Person {}]
}

pub fn Lab.is_playing(self, person: Int) -> Bool { @pairs[person / 2].trial is not none }

fn Lab.tell(edit self, person: Int, text: Str) {
  if @people[person].connection is some(name) { @sent.get_or_insert(name, "").add(text) }
}

fn Lab.disconnect(edit self, person: Int) {
  @people[person].connection = none
  @people[person].is_ready = false
}

fn Lab.dismiss(edit self, person: Int, text: Str) {
  @tell(person, text + closed)
  @disconnect(person)
}

fn Lab.brief(edit self, person: Int, trial: Int) {
  @tell(
    person,
    "START {roles[person % 2]} in trial {trial + 1}\n"
      + "INFO Round {@trials[trial].round} of {@pairs[person / 2].rounds}.\n"
      + @people[person].heard,
  )
}

// Returns true if that starts a round.
fn Lab.get_ready(edit self, person: Int) -> Bool {
  pair = person / 2
  @people[person].is_ready = true
  if not @people[person ^ 1].is_ready { return false }

  trial = @trials.size
  @trials.push(TrialRow { pair, round: @pairs[pair].played + 1 })
  @pairs[pair].trial = trial
  @pairs[pair].status = "begun"
  for member in [person, person ^ 1] {
    @people[member].is_ready = false
    @people[member].heard = ""
    @brief(member, trial)
  }

  true
}

pub fn Lab.end_round(edit self, pair: Int, outcome: Str) {
  trial = @pairs[pair].trial.take() else return
  @trials[trial].outcome = outcome
  @absences.retain(absence => absence.person / 2 != pair)
  if outcome == "arrived" { @pairs[pair].played += 1 }
  if @pairs[pair].played == @pairs[pair].rounds { @pairs[pair].status = "finished" }
  if outcome.ends_with("_left") { @pairs[pair].status = "abandoned" }
  for member in [2 * pair, 2 * pair + 1] {
    if outcome == "arrived" and @pairs[pair].status == "begun" {
      @tell(member, "END arrived\nWAIT send NEXT when ready\n")
    } else {
      @dismiss(member, "END {outcome}\n")
    }
  }
}

// Returns false if it's too late.
pub fn Lab.cancel(edit self, pair: Int) -> Bool {
  if @pairs[pair].status is "finished" | "abandoned" { return false }
  @end_round(pair, "interrupted")
  @pairs[pair].status = "cancelled"
  for member in [2 * pair, 2 * pair + 1] { @dismiss(member, "END interrupted\n") }

  true
}

pub fn Lab.is_over(self, pair: Int) -> Bool {
  @pairs[pair].status is "finished" | "abandoned" | "cancelled"
}

// A JOIN that the relay can't save.
pub fn Lab.fail_to_join(edit self, person: Int) {
  for edit absence in @absences {
    if absence.person == person { absence.has_tried = true }
  }
}

pub fn Lab.join(edit self, person: Int, connection: Str) {
  if @is_over(person / 2) {
    @sent[connection] = "ERR over\n{closed}"
    return
  }

  @dismiss(person, "ERR replaced\n")
  @people[person].connection = connection
  @absences.retain(absence => absence.person != person)
  if @pairs[person / 2].trial is some(trial) {
    @trials[trial].rejoins += 1
    @brief(person, trial)
  } else if not @get_ready(person) {
    @tell(person, "WAIT for a partner\n")
  }
}

pub fn Lab.next(edit self, person: Int) {
  if @is_playing(person) { return @tell(person, "ERR unknown\n") }
  @tell(person, "OK\n")
  _ = @get_ready(person)
}

pub fn Lab.say(edit self, person: Int, message: Str) {
  if not @is_playing(person) { return @tell(person, "ERR waiting\n") }
  @tell(person, "OK\n")
  @tell(person ^ 1, "HEARD {message}\n")
  @people[person ^ 1].heard.add("HEARD {message}\n")
}

pub fn Lab.quit(edit self, person: Int) {
  @dismiss(person, "BYE\n")
  @end_round(person / 2, "{roles[person % 2]}_left")
}

pub fn Lab.hang_up(edit self, person: Int) {
  @disconnect(person)
  if @is_playing(person) { @absences.push(Absence { person }) }
}

pub fn Lab.wait(edit self, minutes: Int) {
  for edit absence in @absences { absence.minutes += minutes }

  while @absences.first() is some(longest) and longest.minutes >= 5 {
    if longest.has_tried {
      @end_round(longest.person / 2, "interrupted")
    } else {
      @quit(longest.person)
    }
  }
}

pub fn Lab.shut_down(edit self) {
  for pair in 0..@pairs.size { @end_round(pair, "interrupted") }

  for person in 0..@people.size { @dismiss(person, "END interrupted\n") }
}
