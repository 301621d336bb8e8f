// Asks for the lab's tables as a researcher does, and reads their cells by their columns' names.
import csv
import server/scenarios { close }
import ./client { send, token }

pub fn sign_in(connection: Str) { expect send(connection, "LAB {token}") == "OK\n" }

// Asks on a new connection, and returns the whole answer.
pub fn send_as_lab(query: Str) -> Text {
  sign_in("lab")
  reply = send("lab", query)
  close("lab")
  reply
}

// `text` is the row as it was sent, with any quotes.
pub data Row { text: Text, columns: List<Text>, cells: List<Text> }

// The same, for a query that's answered with a table.
pub fn ask_lab(query: Str) -> List<Row> {
  reply = send_as_lab(query)
  lines = reply.lines()
  expect lines[0] == "OK {lines.size - 1}"
  columns = cells_in(lines[1])
  lines[2..].map(text => Row { text, columns, cells: cells_in(text) })
}

fn cells_in(line: Str) -> List<Text> { csv.rows(line, ',')[0] }

pub fn Row.cell(self, column: Str) -> Text {
  expect @cells.size == @columns.size
  @cells[@columns.find(column) else panic("the table has that column")]
}

pub fn Row.number(self, column: Str) -> Int { @cell(column).to_int() else panic("that's a number") }

// Takes columns with commas between them, and returns their cells in the same way.
pub fn Row.pick(self, columns: Str) -> Text {
  columns.split(',').map(column => @cell(column)).join(",")
}

// ## Trials

pub const measure_columns = "steps,extra_steps,bumps,wrong_turns,messages,recoveries,"
  + "recovery_messages,unrecovered_messages"

pub const pair_columns = "booking,round,guide,walker,rejoins"

pub fn trial_row(trial: Int) -> Row {
  row = ask_lab("TRIALS")[trial - 1]
  expect not row.text.has('"')
  row
}

pub fn outcome_of(trial: Int) -> Text { trial_row(trial).cell("outcome") }

// A trial's condition, and the degrees between its maps.
pub fn turn_of(trial: Int) -> (Text, Int) {
  row = trial_row(trial)
  (row.cell("condition"), row.number("degrees"))
}

pub fn transcript(trial: Int) -> List<Row> { ask_lab("TRANSCRIPT {trial}") }

// Its rows as they were sent, but for their first cell, which is the time.
pub fn untimed_transcript(trial: Int) -> List<Text> {
  transcript(trial).map(row => "{row.text.cut(',').1 else panic("a row has several cells")}")
}

// Each condition's numbers of pairs and of arrivals, in the answer to a REPORT.
pub fn tally(query: Str) -> Map<Text, (Int, Int)> {
  Map.of(
    ask_lab(query),
    row => (row.cell("condition"), (row.number("pairs"), row.number("arrived"))),
  )
}

// ## Bookings

pub const bookings_header = "booking,guide,walker,guide_code,walker_code,rounds,played,status"

pub data Codes { guide: Text, walker: Text }

pub fn Codes.of(self, role: Str) -> Text {
  if role == "guide" { @guide } else { @walker }
}

pub fn book(details: Str) -> Codes {
  row = ask_lab("BOOK {details}")[0]
  Codes { guide: row.cell("guide_code"), walker: row.cell("walker_code") }
}

// A booking's rounds played and its status.
pub fn progress(booking: Int) -> Text { ask_lab("BOOKINGS")[booking - 1].pick("played,status") }

// Returns the progress that the answer shows.
pub fn cancel(booking: Int) -> Text { ask_lab("CANCEL {booking}")[0].pick("played,status") }
