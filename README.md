# Directions through a turned map

This is a relay for a navigation lab that studies how people give each other directions. It pairs callers as guide and walker, makes up a grid town, and shows each of them a differently turned or mirrored copy. The guide talks the walker to a destination. The relay rewrites the directions in their messages to fit the other's map, except for the kinds that the trial leaves alone. It records how each pair goes wrong and recovers, so that the lab can compare those conditions.

## A first trial
Callers send lines of UTF-8 over TCP, and each would normally use a client such as netcat. This example plays a researcher, a guide and a walker from one bash shell. Run it in the project's folder.

```bash
# Start the relay, with a new folder for its records.
stet build
token=put-a-long-random-token-here
LAB_TOKENS=ann:$token tmp/main --listen 127.0.0.1:7000 --data "$(mktemp -d)" &
sleep 1

# A connection has a number. hear prints what arrives on one, and send first sends it a line.
hear() { while IFS= read -r -t 1 line <&"$1"; do echo "$line"; done; }
send() { echo "$2" >&"$1"; hear "$1"; }

# The researcher, on 3, books p01 as p02's guide for one round, and gets their codes.
exec 3<>/dev/tcp/127.0.0.1/7000
send 3 "LAB $token"
booking=$(send 3 "BOOK p01 p02 1" | tail -n 1 | tr -d '"')
echo "$booking"

# The guide, on 4, and the walker, on 5, join with those codes. Each gets a briefing and a map.
exec 4<>/dev/tcp/127.0.0.1/7000 5<>/dev/tcp/127.0.0.1/7000
send 4 "JOIN $(echo "$booking" | cut -d, -f4)"
send 5 "JOIN $(echo "$booking" | cut -d, -f5)"
hear 4

# The guide sends a message. The walker hears it, and takes a step.
send 4 "SAY Go north to C3."
hear 5
send 5 "GO forward"

# The researcher reads the results, and stops the relay.
send 3 "TRANSCRIPT 1"
send 3 "TRIALS"
kill $!
```

One run printed this, apart from the build's and the relay's own messages, the `INFO` lines and the maps:

    OK
    1,p01,p02,GOGHBFYJHVWN,CSMCIFADTDOM,1,0,booked
    WAIT for a partner
    START walker in trial 1
    START guide in trial 1
    OK
    HEARD Go south to C7.
    AT C6 facing south
    OK 3
    ms,role,action,sent,received,distance
    2006,guide,say,Go north to C3.,Go south to C7.,
    4010,walker,step,forward,C6,13
    OK 2
    trial,condition,degrees,outcome,started,duration_ms,steps,extra_steps,bumps,wrong_turns,messages,recoveries,recovery_messages,unrecovered_messages,booking,round,guide,walker,rejoins
    1,mirrored_full,180,running,2027-01-08T07:19:20.335Z,,1,2,0,1,1,0,0,0,1,1,p01,p02,0

Your run will differ, since the relay draws these at random: the two codes, the town with its start and destination, the way round that each map is held, and the pair's condition. The condition is one of those that have the fewest pairs so far. So the walker may hear another direction and square, or the message unchanged, and their step gets `BLOCKED` if there's no street ahead. The times will differ too.

## Running an experiment
The records are saved in the `--data` folder. Use a new one for each experiment, and a token of your own.

Nothing is encrypted, not even a participant's code, so keep the relay on the lab's own network. Unless it's started with `--booked-only`, anyone who reaches the port may join, and such a caller can add trials to the results and fill the relay's memory, at about 5 MB a trial. Every pair's moves and messages are then refused until the relay gets more, though the lab can still read its records.

These limits can affect the results:
- A network that goes dead without closing the connection is slow to be noticed. When that was tried, a booked round ended after 8 minutes if the partner kept quiet, and after 21 if they kept talking.
- One who sends QUIT while their partner is away is recorded as the one who left.
- An everyday "Right, ..." or "top left" is taken for a direction. It's swapped only in the mirrored conditions that translate sides, which can bias a comparison with the others.

## Volunteers
A volunteer is either a walk-in or one of a [booked pair](#booked-pairs). A walk-in's first line is `JOIN`, which gets `ERR code` under `--booked-only`. The first of each two walk-ins gets `WAIT` and will be the guide. When the second joins, both get `START`, some `INFO` lines and a map. This is a guide's:

    MAP   A B C D E F G H I
    MAP 1 . . . . . . . . .
    MAP 2 . # . p . m . # #
    MAP 3 ^ . . # . . . . .
    MAP 4 . # . # # # . # .
    MAP 5 . # . . . . . . .
    MAP 6 . # . c . # . # .
    MAP 7 . # . # . # . # *
    MAP 8 . b # # # # . # .
    MAP 9 . . . # . . . . .

Dots are streets, `#` is a building, and the letters are landmarks. The guide sees the destination `*`, and an arrow where the walker starts, 12 steps away. The walker sees no destination, and an arrow where they are now. A new trial's destination is never on row 5, column E or a corner-to-corner diagonal, where a mirror could leave its name unchanged.

| Command | Reply |
|-|-|
| `SAY message` | `OK`. The partner gets `HEARD` and the translated message. |
| `GO direction` | `AT I8 facing south`, or `BLOCKED`. The walker takes one step: `north`, `east`, `south`, `west`, `left`, `right`, `forward`, `back`, or onto a neighboring square such as `C4`. A square that doesn't share a side with theirs gets `ERR far`, unless GO has another refusal for it. That changes no record, and counts toward no measure or limit. |
| `MAP` | The map again. |
| `NEXT` | `OK`, for a booked participant who isn't in a round. They're then ready for the next. |
| `QUIT` | `BYE` |

A refused line gets `ERR`, a word and a sentence. A trial closes with `END` and its outcome: `arrived`, `guide_left`, `walker_left`, `exhausted` (after 2,000 moves and messages) or `interrupted` (the relay stopped or had a fault, or the booking was cancelled).

## Booked pairs
A researcher sends `BOOK p01 p02 3` to book p01 as p02's guide for 3 rounds, and gets a code of 12 capitals for each of them. There may be 1 to 20 rounds, and an ID is 1 to 20 ASCII letters or digits, beginning with a letter. Anything else gets `ERR booking`. An ID that's given twice or is in another booking, in any case, gets `ERR taken`, unless that booking was cancelled before it had any trial. Older records may have an ID in two bookings. They still open, and those bookings can be played.

A participant's first line is `JOIN` and their code, in any case. An unknown code gets `ERR code`, and that of a finished, abandoned or cancelled booking gets `ERR over`.

**Rounds.** A round starts when both partners are connected and ready. Joining outside a round makes one ready, and leaving then only undoes that. Each round is a new trial in a new town, with `INFO Round 1 of 3.` after its START line. The pair keeps the condition and degrees that were drawn for round 1, and counts once toward the balance.

A round is played once it ends as `arrived` or `exhausted`. The last finishes the booking and closes both connections. After any other, both get `WAIT send NEXT when ready`.

**Coming back.** A participant who hangs up or loses the network in a round has five minutes to join again, from when the relay notices. Their partner is told nothing, and may carry on. On rejoining they get the briefing, the map as it is now, and all of that round's `HEARD` lines. Joining with a code that's still connected does the same, and the old connection gets `ERR replaced` and is closed.

QUIT, an hour's silence or five minutes away ends a round as `guide_left` or `walker_left`, and abandons the booking. But if a participant's JOIN got `ERR down` or `ERR unsure` within their five minutes, and that absence then runs out, the round is `interrupted`. They can still rejoin until then. An `interrupted` round closes both connections, and is repeated as a new trial when both have joined again, even after a restart.

**Cancelling.** A researcher sends `CANCEL 1` to cancel booking 1, whether it's `booked` or `begun`. It stays in BOOKINGS as `cancelled`, and its number and codes are never reused. Its IDs can be booked again only if it never had a trial. A running round ends as `interrupted`, and isn't repeated. A participant who is connected, in a round or not, gets `END interrupted` and is closed. Cancelling again gives the same answer, and changes nothing. A finished or abandoned booking gets `ERR over`, and anything that isn't a booking's number gets `ERR missing`.

## Translation
With a half turn between the maps, `Go north to row 3, then turn left at C3.` arrives as `Go south to row 7, then turn left at G7.` Replies are translated the other way.

| Kind | Words, in any case |
|-|-|
| compass | north, east, south, west, diagonals such as northeast or north-east, and pairs of steps such as east-north. They may end in -ern, -erly, -ward, -wards, -bound, -most or -ernmost. |
| sides | left and right, which may end in -s, -ward, -wards, -hand or -most |
| grid | A1 to I9, row 1 to row 9, and column A to column I |

A pair of steps that would come out like a diagonal gets a `then`, so a quarter turn makes `east-north` into `south-then-east`. Two compass words that a hyphen joins are translated as they would be alone, as in `north-east-facing`, unless a single hyphen joins them to a third. Such a chain is separate steps. Left and right are the walker's own, so a mirror swaps them and a rotation doesn't.

**Anything else is ordinary text, and passes untranslated even with full translation.** That includes N, S, E, W, "up", "row3", "rows 3 and 5", "col C" and "C-4", so a volunteer who writes those can mislead their partner in any condition.

There are nine conditions. Each is `rotated_` or `mirrored_`, followed by `full` for full translation, or by what's left alone: `raw_compass`, `raw_sides`, `raw_grid` or `raw_all`. There's no `rotated_raw_sides`, since a rotation doesn't change left and right.

## Unclear messages
The relay doesn't guess what a writer meant. A SAY gets `ERR unclear`, and a sentence on how to reword it, if the message holds any of these:

- Any row, column A or column I, straight after `this`, `that`, `which` or `same`, as in "follow this row 2 steps" or "which column I am in". "column I'm" doesn't name a column.
- A row or a column that's joined by a hyphen to a lone digit from 1 to 9 or a lone letter from A to I, as in "row 3-5" or "column C-E".
- The word `right`, straight after `that`, `that's`, `thats`, `all` or `you're`. The apostrophe may be straight or curly.

These are whole words, in any case. "Straight after" means that only blank space, of any kind, comes between.

The refusal is the same for both partners and in all nine conditions, and only what was sent is looked at, never its translation. The partner hears nothing, and the connection stays open. The message isn't in the transcript, and counts toward no measure, nor toward the 2,000 moves and messages.

The list doesn't catch everything. Any other left or right, as in "3 steps left", is taken for a direction, and "row 3 to 5" is only half translated.

## Results
A researcher's first line is `LAB` and one of the tokens in LAB_TOKENS, which lists `name:token` pairs with commas between them. Each query is then answered by `OK n` and n lines, until `QUIT`.

| Query | Answer |
|-|-|
| `REPORT` | CSV with each condition's number of pairs, and the means of the trials that arrived |
| `REPORT 2` | The same for that round's trials alone |
| `TRIALS` | CSV with every trial's condition, outcome and measures, and its booking, round, participants and rejoins |
| `TRANSCRIPT 1` | CSV with that trial's moves, and its messages as sent and as received |
| `MAPS 1` | That trial's two maps, the guide's first |
| `BOOKINGS` | CSV with each booking's participants, codes, rounds, rounds played and status: `booked`, `begun`, `finished`, `abandoned` or `cancelled` |
| `BOOK p01 p02 3` | The same for just the new booking |
| `CANCEL 1` | The same for just that booking, once it's cancelled |

- A **wrong turn** is a run of moves that bring the walker no closer. That includes a **bump**, which is a blocked move.
- **Extra steps** are those beyond a shortest route. In an unfinished trial, they include the steps that it would take to undo the mistakes so far.
- A **recovery** lasts from a wrong turn until the walker is closer than ever before. Both partners' messages in that time are **recovery messages**, or **unrecovered messages** if the walker never gets closer.
- **Rejoins** are both partners' returns and replacements while the trial ran. A walk-in trial has none, and is round 1 of no booking.

## What's proved
`stet prove` proves everything in this section, for every input. The proofs are about the relay's rules, once a line has been read as a command. They take the store's word for how its tables behave, and say nothing of a call that panics.

**Directions**
- A message is cut into phrases with nothing lost. Each is a whole word, the gap between two words, or a direction such as "row 3".
- A direction that's being translated comes out as the turned direction, and any other phrase passes unchanged. A turned row or column runs through the same places, and a turned diagonal points the same way.
- With full translation, a route is correct on the partner's map exactly when it was correct on the writer's, if the partner cuts the message into the same phrases as the relay did. A route here is the phrases that GO accepts, and pairs of steps such as "east-north".
- Whether a message is unclear depends on its text alone. It can be unclear only if the relay finds a row, a column or the word "right" in it.

**Towns and maps**
- The walker is always on a street, every street leads to the destination, and scores use the shortest distances.
- A new town's destination is off row 5, column E and both corner-to-corner diagonals, and its start is off the destination's row, column and diagonals. A new trial's destination has a different name on each map.
- Partners never hold the town the same way round. Each map shows the streets the way round that its volunteer holds them, with one arrow in the right place. Only the guide's has the `*`.
- A step goes where the walker's own map says, and gives their new square and facing on it.

**Who may know what**
- Neither volunteer is told the condition, the score or that their partner is away, even on rejoining. The guide isn't told where the walker is, or the walker the destination. That covers the briefing, the map, the `HEARD` and `END` lines, and the result of a SAY or a GO. It doesn't cover timing, how many moves there have been, or what a partner's messages give away.
- The lab's queries are answered only on a connection that has given a valid token.

**Records**
- No condition ever has two more pairs than another, a finished trial never changes, and no transcript's entry is altered or removed. A trial keeps its condition, round, town and maps.
- In a running trial, the rules accept any single step by the walker and any message that isn't unclear, and put it in the transcript. An unclear message, or GO to a square that isn't a neighbor, is refused and changes no record.
- A new bump is always a single step with no street that way.
- A trial's steps, bumps, wrong turns, recoveries, recovery messages and unrecovered messages are exactly those of its transcript. A walker has no wrong turns exactly when they've had no bump and kept to a shortest route, and then they have no recovery messages.
- A volunteer who leaves ends their own trial and no other. It's put down to them, unless the relay cut them off.

**Booked pairs**
- In all the trials that show one ID, it has the same role, partner and condition, unless older records already have it in two bookings.
- A booking keeps its participants, their codes and its number of rounds. A code seats a caller only in its own booking and role, and only the last connection to use it has that seat. No participant sits in a walk-in trial.
- All of a pair's trials have one condition and one turn between the maps, and just the first counts toward the balance.
- A pair has one trial at a time, and none after either has left one. Rounds come in order, never beyond those booked, and again only if they were interrupted.
- A participant's hanging up changes no trial, and their joining changes no transcript, measure or outcome. Being away doesn't end a round until the time to come back has run out. That isn't recorded as leaving if the relay has a note of a JOIN that came in time.
- Any booking that isn't `finished` or `abandoned` can be cancelled. That changes no other booking and no transcript, and no trial but its own running one, which is interrupted with its measures as they were. A CANCEL changes nothing if it's repeated, or gets `ERR over` or `ERR missing`.
- A cancelled booking stays cancelled. Its codes seat nobody, it has no running trial and gets no new one, and none of its trials changes again.

## What's only tested
Nothing else is proved. `stet test --thorough --scripts` tests these:

- **Connections:** reading lines, acting for the right volunteer, sending the answers, delivering each message, and the limits on lines, silence and a trial's length.
- **Saving:** that what was confirmed, including a CANCEL, survives a crash or a bad disk, and that older records still open. Even a line that the rules accept gets `ERR down` if it can't be saved, or `ERR unsure` if it may or may not have been.
- **Directions:** which characters make up a word, which words are directions and of which kind, and which kinds a `raw_` condition leaves alone. The tests also check that capitals are kept, that a direction of two words stays in one piece, that a partner can find the same phrases, and that just the listed wordings are unclear.
- **Maps and steps:** the landmarks, the letters and numbers around a map, which way each of GO's words leads, the wording of `AT`, and that the guide can't count the walker's moves.
- **Results:** pairing walk-ins, drawing conditions and codes, the counts of extra steps and rejoins, and the lab's tables and means.
- **Leaving:** telling whether a volunteer left, hung up or was cut off. The tests also check the five minutes away, that the round then ends, whom it's put down to, and noting a JOIN that couldn't be saved.
- **Booked pairs:** that a round starts just when both are ready, and that a CANCEL sends its participants away and frees the IDs of a booking that never had a trial.

Most of the tests run the whole relay on a simulated network, disk and clock. Some compare it with plain models, on random walks, wordings, and comings and goings, and some fail each write to disk in turn. The scripts in test/ run the built relay, with many pairs, the largest sizes, full memory and older records.
