# Directions through a turned map

An experiment relay for a navigation lab. It pairs callers as guide and walker, makes up a grid town, and shows each of them a differently turned or mirrored copy. It rewrites the directions in their messages, except for the kinds that the trial leaves alone, and records how the pair goes wrong and recovers.

    stet build
    LAB_TOKENS=ann:put-a-long-random-token-here tmp/main --listen 127.0.0.1:7000 --data data

Callers send lines of UTF-8 over TCP, with a client such as netcat. Nothing is encrypted, not even a participant's code, so keep the relay on the lab's own network. Unless it's started with `--booked-only`, anyone who reaches the port may join, and such a caller can add trials to the results and fill the relay's memory, at about 5 MB a trial. Every pair's moves and messages are then refused until the relay gets more, though the lab can still read its records.

The records are saved in the `--data` folder. Use a new one for each experiment.

## Volunteers
A volunteer is either a walk-in or one of a [booked pair](#booked-pairs). A walk-in's first line is `JOIN`, which gets `ERR code` under `--booked-only`. The first of each two walk-ins gets `WAIT` and will be the guide. When the second joins, both get `START`, some `INFO` lines and a map. This is a guide's:

    MAP   A B C D E F G H I
    MAP 1 . . . . . . . . .
    MAP 2 . # . p . m . # #
    MAP 3 ^ . . # . . . . .
    MAP 4 . # . # # # . # .
    MAP 5 . # . . . . . . .
    MAP 6 . # . c . # . # .
    MAP 7 . # . # . # . # *
    MAP 8 . b # # # # . # .
    MAP 9 . . . # . . . . .

Dots are streets, `#` is a building, and the letters are landmarks. The guide sees the destination `*`, and an arrow where the walker starts, 12 steps away. The walker sees no destination, and an arrow where they are now. A new trial's destination is never on row 5, column E or a corner-to-corner diagonal, where a mirror could leave its name unchanged.

| Command | Reply |
|-|-|
| `SAY message` | `OK`. The partner gets `HEARD` and the translated message. |
| `GO direction` | `AT I8 facing south`, or `BLOCKED`. The walker takes one step: `north`, `east`, `south`, `west`, `left`, `right`, `forward`, `back`, or onto a neighboring square such as `C4`. A square that doesn't share a side with theirs gets `ERR far`, unless GO has another refusal for it. That changes no record, and counts toward no measure or limit. |
| `MAP` | The map again. |
| `NEXT` | `OK`, for a booked participant who isn't in a round. They're then ready for the next. |
| `QUIT` | `BYE` |

A refused line gets `ERR`, a word and a sentence. A trial closes with `END` and its outcome: `arrived`, `guide_left`, `walker_left`, `exhausted` (after 2,000 moves and messages) or `interrupted` (the relay stopped or had a fault, or the booking was cancelled).

## Booked pairs
A researcher sends `BOOK p01 p02 3` to book p01 as p02's guide for 3 rounds, and gets a code of 12 letters for each of them. There may be 1 to 20 rounds, and an ID is 1 to 20 ASCII letters or digits, beginning with a letter. Anything else gets `ERR booking`. An ID that's given twice or is in another booking, in any case, gets `ERR taken`, unless that booking was cancelled before it had any trial. Older records may have an ID in two bookings. They still open, and those bookings can be played.

A participant's first line is `JOIN` and their code, in any case. An unknown code gets `ERR code`, and that of a finished, abandoned or cancelled booking gets `ERR over`.

**Rounds.** A round starts when both partners are connected and ready. Joining outside a round makes one ready, and leaving then only undoes that. Each round is a new trial in a new town, with `INFO Round 1 of 3.` after its START line. The pair keeps the condition and degrees that were drawn for round 1, and counts once toward the balance.

A round is played once it ends as `arrived` or `exhausted`. The last finishes the booking and closes both connections. After any other, both get `WAIT send NEXT when ready`.

**Coming back.** A participant who hangs up or loses the network in a round has five minutes to join again, from when the relay notices. Their partner is told nothing, and may carry on. On rejoining they get the briefing, the map as it is now, and all of that round's `HEARD` lines. Joining with a code that's still connected does the same, and the old connection gets `ERR replaced` and is closed.

QUIT, an hour's silence or five minutes away ends a round as `guide_left` or `walker_left`, and abandons the booking. But if a participant's JOIN got `ERR down` or `ERR unsure` within their five minutes, and that absence then runs out, the round is `interrupted`. They can still rejoin until then. An `interrupted` round closes both connections, and is repeated as a new trial when both have joined again, even after a restart.

**Cancelling.** A researcher sends `CANCEL 1` to cancel booking 1, whether it's `booked` or `begun`. It stays in BOOKINGS as `cancelled`, and its number and codes are never reused. Its IDs can be booked again only if it never had a trial. A running round ends as `interrupted`, and isn't repeated. A participant who is connected, in a round or not, gets `END interrupted` and is closed. Cancelling again gives the same answer, and changes nothing. A finished or abandoned booking gets `ERR over`, and anything that isn't a booking's number gets `ERR missing`.

## Translation
With a half turn between the maps, `Go north to row 3, then turn left at C3.` arrives as `Go south to row 7, then turn left at G7.` Replies are translated the other way.

| Kind | Words, in any case |
|-|-|
| compass | north, east, south, west, diagonals such as northeast or north-east, and pairs of steps such as east-north. They may end in -ern, -erly, -ward, -wards, -bound, -most or -ernmost. |
| sides | left and right, which may end in -s, -ward, -wards, -hand or -most |
| grid | A1 to I9, row 1 to row 9, and column A to column I |

A pair of steps that would come out like a diagonal gets a `then`, so a quarter turn makes `east-north` into `south-then-east`. Two compass words that a hyphen joins are translated as they would be alone, as in `north-east-facing`, unless a single hyphen joins them to a third. Such a chain is separate steps. Left and right are the walker's own, so a mirror swaps them and a rotation doesn't.

**Anything else is ordinary text, and passes untranslated even with full translation.** That includes N, S, E, W, "up", "row3", "rows 3 and 5", "col C" and "C-4", so a volunteer who writes those can mislead their partner in any condition.

There are nine conditions. Each is `rotated_` or `mirrored_`, followed by `full` for full translation, or by what's left alone: `raw_compass`, `raw_sides`, `raw_grid` or `raw_all`. There's no `rotated_raw_sides`, since a rotation doesn't change left and right.

## Unclear messages
The relay doesn't guess what a writer meant. A SAY gets `ERR unclear`, and a sentence on how to reword it, if the message holds any of these:

- Any row, column A or column I, straight after `this`, `that`, `which` or `same`, as in "follow this row 2 steps" or "which column I am in". "column I'm" doesn't name a column.
- A row or a column that's joined by a hyphen to a lone digit from 1 to 9 or a lone letter from A to I, as in "row 3-5" or "column C-E".
- The word `right`, straight after `that`, `that's`, `thats`, `all` or `you're`. The apostrophe may be straight or curly.

These are whole words, in any case. "Straight after" means that only blank space, of any kind, comes between.

The refusal is the same for both partners and in all nine conditions, and only what was sent is looked at, never its translation. The partner hears nothing, and the connection stays open. The message isn't in the transcript, and counts toward no measure, nor toward the 2,000 moves and messages.

The list doesn't catch everything. Any other left or right, as in "3 steps left", is taken for a direction, and "row 3 to 5" is only half translated.

## Results
A researcher's first line is `LAB` and one of the tokens in LAB_TOKENS, which lists `name:token` pairs with commas between them. Each query is then answered by `OK n` and n lines, until `QUIT`.

| Query | Answer |
|-|-|
| `REPORT` | CSV with each condition's number of pairs, and the means of the trials that arrived |
| `REPORT 2` | The same for that round's trials alone |
| `TRIALS` | CSV with every trial's condition, outcome and measures, and its booking, round, participants and rejoins |
| `TRANSCRIPT 1` | CSV with that trial's moves, and its messages as sent and as received |
| `MAPS 1` | That trial's two maps, the guide's first |
| `BOOKINGS` | CSV with each booking's participants, codes, rounds, rounds played and status: `booked`, `begun`, `finished`, `abandoned` or `cancelled` |
| `BOOK p01 p02 3` | The same for just the new booking |
| `CANCEL 1` | The same for just that booking, once it's cancelled |

- A **wrong turn** is a run of moves that bring the walker no closer. That includes a **bump**, which is a blocked move.
- **Extra steps** are those beyond a shortest route. In an unfinished trial, they include the steps that it would take to undo the mistakes so far.
- A **recovery** lasts from a wrong turn until the walker is closer than ever before. Both partners' messages in that time are **recovery messages**, or **unrecovered messages** if the walker never gets closer.
- **Rejoins** are both partners' returns and replacements while the trial ran. A walk-in trial has none, and is round 1 of no booking.

## What's proved
The proofs are about the relay's rules, once a line has been read as a command. The code that reads a connection's lines, acts for the right volunteer and sends the answers is only tested. So is saving, and even a line that the rules accept gets `ERR down` if it can't be saved, or `ERR unsure` if it may or may not have been. The proofs take the store's word for how its tables behave, and say nothing of a call that panics.

**Directions**
- A message is cut into phrases with nothing lost. Each is a whole word, the gap between two words, or a direction such as "row 3". Which characters make up a word, and that a direction of two words is kept in one piece, are only tested.
- A direction that's being translated comes out as the turned direction, and any other phrase passes unchanged. A turned row or column runs through the same places, and a turned diagonal points the same way. Which words are directions, which kind each is, which kinds a `raw_` condition leaves alone, and keeping capitals are only tested.
- With full translation, a route is correct on the partner's map exactly when it was correct on the writer's, whichever of them wrote it. A route here is a message's phrases that GO accepts, and its pairs of steps such as "east-north". The proof assumes that the partner cuts the message into the same phrases as the relay did. That they can is only tested.

**Towns and maps**
- The walker is always on a street, and the destination can be reached from every street. The distances that are used for scoring are the shortest. No start is on the destination's row, column or diagonals.
- A new town's destination is off row 5, column E and both corner-to-corner diagonals, and a new trial's never has the same name on both maps.
- Partners never hold the town the same way round. Each map shows the town's streets the way round that its volunteer holds it, and one arrow: at the start for the guide, and where the walker is now for the walker. Only the guide's has the `*`. Landmarks, and the letters and numbers around a map, are only tested.
- A step goes where the walker's own map says, and gives the square and facing that they then have on it. Which way each of GO's words leads, such as `back` or `C4`, and the wording of the `AT` line are only tested.

**What a volunteer may know**
- The relay tells neither volunteer the condition, the score or that their partner is away. It doesn't tell the guide where the walker is, or the walker the destination. That goes for one who rejoins too. They may still work something out from what their partner says.
- That's proved of the briefing, the map, the `HEARD` and `END` lines, and the result of a SAY or a GO. These depend only on:
  - the volunteer's own map, and which way round they hold it
  - their partner's messages, as translated
  - the trial's number, round and outcome
  - whether their own connection has been replaced, or their own booking cancelled
  - how many moves and messages there have been, and in what order. That the guide still can't count the walker's moves is only tested, and timing isn't covered.
- Whether a message is refused as unclear depends on its text alone, whoever writes it and in whatever trial.
- The lab's queries, including BOOK, BOOKINGS and CANCEL, are answered only on a connection that has given a valid token.

**Records**
- No condition ever has two more pairs than another, a finished trial never changes, and no transcript's entry is altered or removed. Those three are also checked on every change, which isn't saved if it breaks one.
- In a running trial, the rules accept any single step that the walker tries, and any message that isn't unclear. The transcript gets the message as it was sent and as it was translated, or the move with the square that it reached and that square's distance.
- A new bump is always a single step with no street that way. GO to a square that doesn't share a side with the walker's is refused, and changes no record.
- A message that's refused as unclear changes no record, so there's nothing of it to send to the partner. A message can be unclear only if the relay finds a row, a column or the word "right" in it. That just the wordings listed above are unclear is only tested.
- A trial keeps its condition, its round, its town and the way round that each partner holds it.
- A volunteer who leaves ends their own trial and no other. It's put down to them, unless it was the relay that cut them off. A booked participant's hanging up changes no trial. Telling which of those happened is only tested.
- A trial's steps, bumps, wrong turns, recoveries, recovery messages and unrecovered messages are exactly those of its transcript, as they're defined above. A walker has no wrong turns exactly when they've had no bump and kept to a shortest route, and then they have no recovery messages. The number of extra steps is only tested.

**Booked pairs**
- In all the trials that show one ID, in any case, it has the same role, partner and condition, whatever is cancelled. That leaves out an ID that older records already have in two bookings.
- A booking keeps its participants, their codes and its number of rounds. A code seats a caller only in its own booking and role. A round's seats are only for the last connection to join with each of its codes, and no participant has a seat in a walk-in trial.
- All of a pair's trials have one condition and one turn between the maps, and just the first counts toward the balance.
- A pair has one trial at a time, and none after either has left one. Each is the round after those that have been played, and is never beyond those booked. So a round comes again only if it was interrupted. That a round starts just when both are ready is only tested.
- Joining with a code changes no transcript, and no trial's measures, walker or outcome. Being away doesn't end a round until the time to come back has run out. Running out of time isn't recorded as leaving for one whom the relay has noted as trying to come back in time. Noting their JOIN is only tested. So are the five minutes, that the round then ends, whom else it's put down to and the count of rejoins.
- A cancelled booking stays cancelled, and its codes seat nobody. It has no running trial and gets no new one, and none of its trials changes again. That it's on disk before the researcher is told, that its participants are sent away and that its IDs are freed if it never had a trial are only tested.
- Any booking that BOOKINGS wouldn't show as `finished` or `abandoned` can be cancelled. That changes no other booking and no transcript, and no trial but its own running one, which ends as `interrupted` with its measures as they were. A CANCEL changes nothing if it gets `ERR over` or `ERR missing`, or if the booking is already cancelled.

The rest is only tested. That includes pairing, drawing conditions at random, delivering each message, the limits, the lab's tables and means, and that what was confirmed survives a crash or a bad disk. One test runs whole trials in all nine conditions, and compares every byte that the volunteers get, the transcript and the measures with a plain model. The same model says which messages are unclear, and is compared with the relay on thousands of wordings. Three other tests fail each write in turn, for joining, a message, a bump, a step and an arrival. Six more do so for booking, joining with a code, NEXT, rejoining, staying away after a failed rejoin and cancelling. A second model is compared with the relay as booked participants come and go, fail to rejoin and are cancelled, at random.
