# Directions through a turned map

An experiment relay for a navigation lab. It pairs callers as guide and walker, makes up a grid town, and shows each of them a differently turned or mirrored copy. It rewrites the directions in their messages, except for the kinds that the trial leaves alone, and records how the pair goes wrong and recovers.

    stet build
    LAB_TOKENS=ann:put-a-long-random-token-here tmp/main --listen 127.0.0.1:7000 --data data

Callers send lines of UTF-8 over TCP, with a client such as netcat. Volunteers don't sign in and nothing is encrypted, so keep the relay on the lab's own network. The records are saved in the `--data` folder. Use a new one for each experiment.

## Volunteers
A volunteer's first line is `JOIN`. The first of each two callers gets `WAIT` and will be the guide. When the second joins, both get `START`, some `INFO` lines and a map. This is a guide's:

    MAP   A B C D E F G H I
    MAP 1 . . . . . . . . .
    MAP 2 . # . p . m . # #
    MAP 3 ^ . . # . . . . .
    MAP 4 . # . # # # . # .
    MAP 5 . # . . . . . . .
    MAP 6 . # . c . # . # .
    MAP 7 . # . # . # . # *
    MAP 8 . b # # # # . # .
    MAP 9 . . . # . . . . .

Dots are streets, `#` is a building, and the letters are landmarks. The guide sees the destination `*`, and an arrow where the walker starts, 12 steps away. The walker sees no destination, and an arrow where they are now.

| Command | Reply |
|-|-|
| `SAY message` | `OK`. The partner gets `HEARD` and the translated message. |
| `GO direction` | `AT I8 facing south`, or `BLOCKED`. The walker takes one step: `north`, `east`, `south`, `west`, `left`, `right`, `forward`, `back`, or onto a neighboring square such as `C4`. |
| `MAP` | The map again. |
| `QUIT` | `BYE` |

A refused line gets `ERR`, a word and a sentence. A trial closes with `END` and its outcome: `arrived`, `guide_left`, `walker_left`, `exhausted` (after 2,000 moves and messages) or `interrupted` (the relay stopped).

## Translation
With a half turn between the maps, `Go north to row 3, then turn left at C3.` arrives as `Go south to row 7, then turn left at G7.` Replies are translated the other way.

| Kind | Words, in any case |
|-|-|
| compass | north, east, south, west, and diagonals such as northeast or north-east. They may end in -ern, -erly, -ward, -wards, -bound, -most or -ernmost. |
| sides | left and right, which may end in -s, -ward, -wards, -hand or -most |
| grid | A1 to I9, row 1 to row 9, and column A to column I |

There are nine conditions. Each is `rotated_` or `mirrored_`, followed by `full` for full translation, or by what's left alone: `raw_compass`, `raw_sides`, `raw_grid` or `raw_all`. There's no `rotated_raw_sides`, since a rotation doesn't change left and right.

## Results
A researcher's first line is `LAB` and one of the tokens in LAB_TOKENS, which lists `name:token` pairs with commas between them. Each query is then answered by `OK n` and n lines, until `QUIT`.

| Query | Answer |
|-|-|
| `REPORT` | CSV with each condition's number of pairs, and the means of those that arrived |
| `TRIALS` | CSV with every trial's condition, outcome and measures |
| `TRANSCRIPT 1` | CSV with that trial's moves, and its messages as sent and as received |
| `MAPS 1` | That trial's two maps, the guide's first |

- A **wrong turn** is a run of moves that bring the walker no closer. That includes a **bump**, which is a blocked move.
- **Extra steps** are those beyond a shortest route. In an unfinished trial, they include the steps that it would take to undo the mistakes so far.
- A **recovery** lasts from a wrong turn until the walker is closer than ever before. Both partners' messages in that time are **recovery messages**, or **unrecovered messages** if the walker never gets closer.

## What's proved
- With full translation, a route is correct on the guide's map exactly when its translated moves are correct on the walker's, and a walker's step goes where their own map says. Reading and spelling the words, and drawing the maps, are only tested.
- A message is cut into phrases with nothing lost, and a phrase passes unchanged unless it's a direction of a kind that's being translated. Where the cuts fall, and which phrases are directions, is only tested.
- The walker is always on a street, and the destination can be reached from every street. The distances that are used for scoring are the shortest.
- Given balanced counts, assigning a pair leaves them balanced. Counting the saved trials is only tested.
- Partners never hold the town the same way round.
- A walker has no wrong turns exactly when they have no extra steps and no bumps, and then they have no recovery messages. The exact numbers of wrong turns and recoveries are only tested.

Three rules are checked on every change, which isn't saved if it breaks one: the conditions are balanced, a finished trial never changes, and nor does a transcript's entry.

The rest is only tested. That includes pairing, the protocol, the lab's token, the reports, and that what was confirmed survives a crash or a bad disk.
