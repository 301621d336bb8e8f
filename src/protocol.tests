test "a line with a control character, a mark of direction or bad UTF-8 is refused" {
  unsafe = each("\u{0}", "\n", "\r", "\u{7f}", "\u{85}", "\u{9b}", "\u{202e}", "\u{2066}")
  expect parse_command("SAY a{unsafe}b") fails :text
  expect parse_command(concat(["SAY a", [u8(0xff)]])) fails :text
}

test "a message is all that follows SAY and a space" {
  message = each("a", " a ", "a\tb", "SAY a", "שלום", "👩\u{200d}🔬")
  expect parse_command("sAy {message}") == :say(message)
}

test "GO takes a move in any case, and nothing else" {
  expect parse_command("go Forward") == :go(:forward)
  expect parse_command("GO BACK ") == :go(:back)
  expect parse_command("GO  Left") == :go(:turn(:left))
  expect parse_command(
    "GO {each("", "up", "N", "row 3", "north east", "east-north", "J1")}"
  ) fails :move
}

test "BOOK takes two IDs and a number of rounds, and nothing else" {
  longest = "Z" + "9".repeat(19)
  expect parse_query("book  a  {longest} 20 ") == :book("a", longest, 20)

  id = each("3p", "p_1", "p-1", "é", "pé", "=a", "a,b", longest + "9")
  expect parse_query("BOOK {id} b 1") fails :booking
  expect parse_query("BOOK a {id} 1") fails :booking
  for rest in [
    "",
    " a",
    " a b 1 1",
    " a b -1",
    " a b +1",
    " a b 1.0",
    " a b 99999999999999999999",
  ] {
    expect parse_query("BOOK{rest}") fails :booking
  }
}
