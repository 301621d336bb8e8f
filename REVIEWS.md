# Reviews

## 2027-01-08, at f41b4fb
One small bug, in translation. I found no lost record, wrong measure, leak or panic.

### What I tried
All of it was on the built relay.
- 360 random walks, covering every condition and turn, against a model of my own: the maps, messages both ways, each GO, TRIALS and REPORT's means.
- Odd text, such as hyphens and dashes, emoji, bad UTF-8, CRLF, formulas, and lines at and over the limit. Wrong tokens, bad numbers, and a CANCEL that's cut off before its newline.
- QUIT crossing with a partner's JOIN, CANCEL crossing with NEXT and JOIN, reset connections, a walker who reads none of 1,999 long messages, and more idle strangers than there are slots.
- The one-, five- and 30-minute limits in real time. I didn't wait out the hour.
- Kills and stops under load, failing writes, full memory, a second relay on the same folder, a folder reached through a link or replaced while in use, and each saved file cut short or removed.

### Bugs
**1. When another hyphen touches them, two steps are heard as a diagonal, and a diagonal as two steps.** It happens with a dash that's typed as `--`. In `rotated_full` at 90 degrees, from the guide:

| SAY | The right answer | The walker heard |
|-|-|-|
| `Go east-north--then stop` | `Go south-then-east--then stop` | `Go south-east--then stop` |
| `Go east-north-then stop` | `Go south-then-east-then stop` | `Go south-east-then stop` |
| `C4-east-north` | `F3-south-then-east` | `F3-south-east` |
| `Head north-east--towards the church` | `Head south-east--towards the church` | `Head east-south--towards the church` |
| `the north-east-facing road` | `the south-east-facing road` | `the east-south-facing road` |

README.md says that a pair of steps that would come out like a diagonal gets a `then`, and the owner has settled that "north-east" is always one diagonal (NOTES.md). None of these is a chain of three compass words, like "north-east-north". So under full translation the walker loses the order of two steps, or is given an order that the guide never wrote. The first and fourth went wrong in all four full translations at 90 or 270 degrees. `east-north` and `north-east` alone come out right.

### For the owner to decide
Each of these is documented or looks deliberate, but could hurt a result or a volunteer.
1. **GO to a square that isn't a neighbor counts as a mistake.** A walker sent `GO H3`, two steps along a shortest route, got `BLOCKED`, and then walked that route in 12 steps. TRIALS charged 1 bump, 1 wrong turn and 1 recovery. GO to one's own square is a wrong turn too. The briefing doesn't say that the square must be a neighbor, so a guide's "go to H3" invites this. Should it be refused and not counted?
2. **Some ordinary words are still taken for grid references.** In `rotated_full` at 90 degrees, "go down the column a bit" arrived as "go down the row 1 bit", "follow the row 2 steps" as "follow the column H steps", and "turn b4 the church" as "turn f2 the church". Should more be refused as unclear?
3. **Some directions are still mistranslated without warning.** In the same trial, "row 3 - 5" arrived as "column G - 5", and "row three", "column 3" and "4C" arrived unchanged. With an en dash or a non-breaking hyphen, "east–north" arrived as "south–east".
4. **One slip ends a booking for good.** QUIT in a round abandons it at once, as does a line that's begun and not finished in five minutes, even while the partner is talking. CANCEL then gets `ERR over` and the IDs stay taken, so the pair can go on only under new IDs.
5. **A guide who is away when the walker arrives is never told so.** If the walker has sent NEXT, rejoining starts the next round at once, without the last one's messages or its END.
6. **Cancelling lets one ID play in two conditions.** p01 and p02 played round 1 in `rotated_full`, were cancelled and booked again, and played round 1 in `mirrored_raw_all`. Both trials are in the results. This is the open question in NOTES.md.
7. **Without `--booked-only`, a stranger can stop the experiment.** With 100 MB of memory, 17 walk-in trials of long messages filled it, and SAY and a walk-in's JOIN then got `ERR down`. The records could still be read, and survived a restart. The owner has accepted this for now.

## 2027-01-08, at e9e4639
One more bug, which needs a failing disk. The code is as it was for the review above, so that one's bug is still there. I found no lost record, leak or panic.

### What I tried
All of it was on the built relay, where the review above hadn't looked.
- The hour's silence in real time: while the partner talks, after a long wait for a partner, and before a round's end.
- A network that goes dead without closing the connection: in a round, after NEXT, partway through a line and while waiting. Also a participant who stops reading, and coming back while the relay is suspended or can't save, or while strangers fill its slots.
- 40 booked pairs at a time, playing, hanging up, replacing themselves and being cancelled at random, through 32 kills and stops. In 7,463 trials, what they were told matched the records. Each copy of the folder that I made meanwhile opened too.
- Records from two older builds, saved in and between rounds, and an older build on today's records, which refuses to start. One data folder inside another.
- 45,000 towns, for their routes, landmarks and the spread of conditions and turns. 20,000 bookings, and 3,000 pairs connected through a flood and a stop.
- About 100 odd messages, mostly from the gaps that README.md names.

### Bugs
**1. A participant who comes back in time, while the relay can't save, is recorded as having left, and the booking is lost.** After `BOOK p01 p02 3`, both join, and then:

| Time | Input | What the relay did |
|-|-|-|
| 0:00 | The walker hangs up. | |
| 3:55 | The relay's writes begin to fail. I set its file size limit to 1 byte, as `prlimit --pid PID --fsize=1:` does. | |
| 4:00, 4:20, 4:40, 4:55 | The walker sends `JOIN` and their code. | `ERR down The relay couldn't save that. Try again.`, and closed the connection |
| 5:05 | Writes work again. | |
| 5:09 | The walker tries again. | `ERR over That trial or booking is over.` |

TRIALS then has `walker_left` with 0 rejoins, and BOOKINGS has `abandoned`. CANCEL gets `ERR over` and the IDs stay taken, so the lab can't undo it. A guide gets `guide_left` in the same way.

The walker should be let back in, or the round should be `interrupted` and repeated. README.md gives them five minutes to join again, and they came four times within those. NOTES.md says that a fault of the relay's that ends a connection "doesn't count as leaving". If the relay is killed and restarted at 5:05, the round is `interrupted` and the booking goes on. If writes work again at 3:20, a rejoin then succeeds.

### For the owner to decide
These are besides the seven above. Each is documented or looks deliberate.
1. **In about one mirrored trial in eleven, the destination has the same name on both maps.** That was 2,272 of 25,000, and no rotated trial. In one `mirrored_raw_grid` trial, "Go to A1" passed untranslated and was still right, so the walker arrived with no wrong turn. That weakens the mirrored conditions that leave the grid alone, and not the rotated ones. Should the destination be kept off the mirror's axis?
2. **A volunteer who gives up on a vanished partner gets the blame.** The walker hung up, and the guide, who is told nothing, sent QUIT two minutes later. The round was `guide_left`, and the booking was abandoned while the walker still had three minutes. Should it be put down to the one who went first?
3. **A dead network can leave the partner waiting for 20 minutes.** A booked round ended after 8 minutes if the guide kept quiet, and after 21 if they kept talking, with `OK` for each of 42 messages that never arrived. A walk-in was paired with a waiting guide whose network had gone, and heard nothing for 16 minutes. That pair counts toward the balance.
4. **Everyday uses of "right" and "left" become false directions under a mirror.** In `mirrored_full`, "Right, now go north" arrived as "Left, now go north", "Yes that is right" as "Yes that is left", and "3 steps left" as "3 steps right". "that´s right", with an accent for its apostrophe, isn't refused either. At 180 degrees, "the top left corner" arrived as "the top right corner", though it's the bottom left on the walker's map. Only the mirrored conditions that translate sides suffer this, so it can bias the comparison.
5. **More directions go wrong without warning.** In `rotated_full` at 90 degrees, "what column I am in" arrived as "what row 9 am in", and "row 3 to 5" as "column G to 5". "go N 2 then E 4", "go up 2 then down", "2north 4east" and "rows 3 and 5" arrived unchanged, as did "clockwise" under a mirror.
