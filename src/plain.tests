// A plain model of one trial, written from README.md. It starts from the text of the guide's map,
// and shares no code with the relay.
import unicode

pub const compass: List<Text> = ["north", "east", "south", "west"]
pub const turns: List<Text> = ["forward", "right", "back", "left"]
const offsets = [(0, -1), (1, 0), (0, 1), (-1, 0)]
const arrows = "^>v<"

// A column and a row, each counted from 0.
pub type Place = (Int, Int)

pub fn name_of(place: Place) -> Text { "{Char(u8(65 + place.0))}{place.1 + 1}" }

fn next_to(place: Place, way: Int) -> Place { (place.0 + offsets[way].0, place.1 + offsets[way].1) }

const places: List<Place> = List.filled_by(81, i => (i % 9, i / 9))

// A message has no distance, and a bump has the same one as before.
pub data Line { row: Text, distance: Int? = none }

// Every place and facing here is as it is on the walker's map.
pub data Model {
  guides_map: Text,
  condition: Text,
  degrees: Int,
  symbols: Map<Place, u8> = Map(),
  distances: Map<Place, Int> = Map(),
  place: Place = (0, 0),
  facing: Int = 0,
  transcript: List<Line> = [],
}

pub fn Model.new(guides_map: Str, condition: Str, degrees: Int) -> Model {
  var model = Model { guides_map, condition, degrees }
  for (x, y) in places {
    symbol = guides_map.lines()[y + 1][6 + 2 * x]
    place = model.walkers_place((x, y))
    model.symbols[place] = if symbol == '*' or arrows.has(symbol) { '.' } else { symbol }
    if symbol == '*' { model.distances[place] = 0 }
    if arrows.bytes.find(symbol) is some(way) {
      model.place = place
      model.facing = model.walkers_way(way)
    }
  }

  var queue = model.distances.keys()
  while not queue.is_empty() {
    here = queue.remove(0)
    for way in 0..4 {
      next = next_to(here, way)
      if model.symbols.get(next) == '.' and not model.distances.has(next) {
        model.distances[next] = model.distance_of(here) + 1
        queue.push(next)
      }
    }
  }

  model
}

// ## The two maps

fn Model.is_mirrored(self) -> Bool { @condition.starts_with("mirrored") }

fn Model.walkers_place(self, guides: Place) -> Place {
  var place = if @is_mirrored() { (8 - guides.0, guides.1) } else { guides }
  for _ in 0..@degrees / 90 { place = (8 - place.1, place.0) }

  place
}

fn Model.walkers_way(self, guides: Int) -> Int {
  (@degrees / 90 + if @is_mirrored() { 4 - guides } else { guides }) % 4
}

pub fn Model.walkers_map(self) -> Text {
  var map = "MAP   A B C D E F G H I\n"
  for (x, y) in places {
    if x == 0 { map.add("MAP {y + 1}") }
    symbol = if (x, y) == @place { arrows[@facing] } else { @symbols.get((x, y)) else '?' }
    map.add(" {Char(symbol)}")
    if x == 8 { map.add("\n") }
  }

  map
}

// ## Unclear messages

// Writes "Row  3's" as "<row> <3>'<s>", so that a search finds only whole words.
fn marked(text: Str) -> Text {
  var marks = ""
  for c in unicode.lower(text).replace("’", "'").chars {
    if unicode.is_letter(c) or c.is_digit() {
      marks.add("<{c}>")
    } else if not c.is_space() {
      marks.add(if c is '\'' | '-' | '.' { "{c}" } else { "?" })
    } else if not marks.ends_with(" ") {
      marks.add(" ")
    }
  }

  marks.replace("><", "")
}

fn each_marked(list: Str) -> List<Text> { list.split(',').map(item => marked(item)) }

const punctuated = each_marked("I'm,I'll,I've,I'd,i.e,e.g,c'mon,d'you")
const pointers = each_marked("this,that,which,same")
const agreements = each_marked("that right,that's right,thats right,all right,you're right")
const digits = each_marked("1,2,3,4,5,6,7,8,9")
const letters = each_marked("A,B,C,D,E,F,G,H,I")
const rows = digits.map(digit => "<row> {digit}")
const columns = letters.map(letter => "<column> {letter}")

pub fn is_unclear(message: Str) -> Bool {
  var text = marked(message)
  for word in punctuated { text = text.replace(word, "<word>") }

  if agreements.any(words => text.contains(words)) { return true }
  if has_pair(text, pointers, " ", rows + each_marked("column A,column I")) { return true }

  // The 3 of "row 3" isn't a lone digit.
  for reference in rows + columns { text = text.replace(reference, "@") }

  has_pair(text, ["@"], "-", digits + letters) or has_pair(text, digits + letters, "-", ["@"])
}

fn has_pair(text: Str, firsts: [Text], joint: Str, seconds: [Text]) -> Bool {
  firsts.any(first => seconds.any(second => text.contains(first + joint + second)))
}

// ## Talking and walking

// Each direction that the model knows, with its kind, in the guide's words and in the walker's.
fn Model.dictionary(self) -> List<(Text, Text, Text)> {
  (left, right) = if @is_mirrored() { ("right", "left") } else { ("left", "right") }
  List.filled_by(4, way => ("compass", compass[way], compass[@walkers_way(way)]))
    + places.map(place => ("grid", name_of(place), name_of(@walkers_place(place))))
    + [("sides", "left", left), ("sides", "right", right)]
}

// Returns what the writer's partner hears.
pub fn Model.say(edit self, writer: Str, message: Str) -> Text {
  dictionary = @dictionary()
  heard = message.words()
    .map(word => {
      for (kind, guides, walkers) in dictionary {
        if @condition.ends_with("raw_{kind}") or @condition.ends_with("raw_all") { continue }
        if writer == "guide" and word == guides { return copy walkers }
        if writer == "walker" and word == walkers { return copy guides }
      }

      "{word}"
    })
    .join(" ")

  @transcript.push(Line { row: "{writer},say,{message},{heard}," })
  heard
}

fn Model.distance_of(self, place: Place) -> Int {
  @distances.get(place) else panic("it's a street")
}

pub fn Model.distance(self) -> Int { @distance_of(@place) }

// The three words that GO has for a step this way. The last is a square, which may be off the map.
pub fn Model.words_for(self, way: Int) -> List<Text> {
  [compass[way], turns[(way - @facing + 4) % 4], name_of(next_to(@place, way))]
}

pub fn Model.best_way(self) -> Int {
  [0, 1, 2, 3].find_where(way => @distances.get(next_to(@place, way)) == @distance() - 1)
    else panic("a street leads to the destination")
}

// Only a crossing can have none.
pub fn Model.neighboring_building(self) -> Text? {
  building = try [0, 1, 2, 3]
    .map(way => next_to(@place, way))
    .first_where(place => places.has(place) and not @distances.has(place))
  name_of(building)
}

pub const far = "ERR far GO takes one step, so name a square that shares a side with yours.\n"

// Returns the reply to GO.
pub fn Model.go(edit self, word: Str) -> Text {
  way = [0, 1, 2, 3].find_where(each => @words_for(each).has(word)) else return far
  if @distances.has(next_to(@place, way)) {
    @place = next_to(@place, way)
    @facing = way
    row = "walker,step,{word},{name_of(@place)},{@distance()}"
    @transcript.push(Line { row, distance: @distance() })
    return "AT {name_of(@place)} facing {compass[way]}\n"
  }

  @transcript.push(Line { row: "walker,bump,{word},,", distance: @distance() })
  "BLOCKED\n"
}

// ## Measures

// The cells of TRIALS from `steps` on.
pub fn Model.measures(self) -> Text {
  // The distance at the start and after each move, and how many moves came before each message.
  var trail: List<Int> = [12], messages = List<Int>()
  for line in @transcript {
    if line.distance is some(distance) {
      trail.push(distance)
    } else {
      messages.push(trail.size - 1)
    }
  }

  moves = List.filled_by(trail.size - 1, i => i + 1)
  mistakes = moves.filter(i => trail[i] >= trail[i - 1])
  records = moves.filter(i => trail[..i].all(earlier => trail[i] < earlier))
  lost = messages.filter(i => is_lost(mistakes, records, i))
  bumps = moves.count(i => trail[i] == trail[i - 1])
  steps = moves.size - bumps
  [
    steps,
    steps + @distance() - 12,
    bumps,
    mistakes.count(i => not mistakes.has(i - 1)),
    messages.size,
    records.count(i => is_lost(mistakes, records, i - 1)),
    lost.count(i => records.any(record => record > i)),
    lost.count(i => not records.any(record => record > i)),
  ]
    .map(count => "{count}")
    .join(",")
}

// True if, of the first moves, the last mistake came after the last that was closer than ever.
fn is_lost(mistakes: [Int], records: [Int], moves: Int) -> Bool {
  (mistakes.last_where(i => i <= moves) else 0) > (records.last_where(i => i <= moves) else 0)
}
