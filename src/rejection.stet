// Why a line was refused. The caller gets "ERR", the case's name and its advice.
import error

pub table Rejection | advice: Str {
  unknown           | "That isn't a command here."
  long              | "That line is too long."
  text              | "Send UTF-8 text without control characters."
  unclear           | `Reword it with phrases like "row 3", "this row for 2 steps", "row 3 to row 5", "correct" or "turn right".`
  waiting           | "Wait for your trial to start."
  over              | "That trial or booking is over."
  role              | "Only the walker can move."
  move              | "GO takes north, east, south, west, left, right, forward, back or a square."
  far               | "GO takes one step, so name a square that shares a side with yours."
  token             | "That isn't one of the lab's tokens."
  later             | "There have been too many wrong tokens. Try again later."
  missing           | "Nothing has that number."
  booking           | "BOOK takes two IDs and 1 to 20 rounds. An ID is a letter and up to 19 more letters or digits."
  taken             | "Use two different IDs that aren't booked and haven't played."
  code              | "Send JOIN and the code that the lab gave you."
  replaced          | "Your code has been used on another connection."
  idle              | "You were silent for too long."
  full              | "The relay has no room for another caller."
  down              | "The relay couldn't save that. Try again."
  unsure            | "The relay may or may not have saved that."
}

pub fn Rejection.reply(self) -> Text { "ERR {@name} {@advice}\n" }

// Logs a failure of the store, and returns what to tell the caller.
pub fn of_store_failure(failure: error.Error) -> Rejection {
  Log.line("can't save a change: {failure}")
  if failure.had_no_effect() { :down } else { :unsure }
}
