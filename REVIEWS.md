# Reviews

## 2027-01-08, at f41b4fb
One small bug, in translation. I found no lost record, wrong measure, leak or panic.

### What I tried
All of it was on the built relay.
- 360 random walks, covering every condition and turn, against a model of my own: the maps, messages both ways, each GO, TRIALS and REPORT's means.
- Odd text, such as hyphens and dashes, emoji, bad UTF-8, CRLF, formulas, and lines at and over the limit. Wrong tokens, bad numbers, and a CANCEL that's cut off before its newline.
- QUIT crossing with a partner's JOIN, CANCEL crossing with NEXT and JOIN, reset connections, a walker who reads none of 1,999 long messages, and more idle strangers than there are slots.
- The one-, five- and 30-minute limits in real time. I didn't wait out the hour.
- Kills and stops under load, failing writes, full memory, a second relay on the same folder, a folder reached through a link or replaced while in use, and each saved file cut short or removed.

### Bugs
**1. When another hyphen touches them, two steps are heard as a diagonal, and a diagonal as two steps.** It happens with a dash that's typed as `--`. In `rotated_full` at 90 degrees, from the guide:

| SAY | The right answer | The walker heard |
|-|-|-|
| `Go east-north--then stop` | `Go south-then-east--then stop` | `Go south-east--then stop` |
| `Go east-north-then stop` | `Go south-then-east-then stop` | `Go south-east-then stop` |
| `C4-east-north` | `F3-south-then-east` | `F3-south-east` |
| `Head north-east--towards the church` | `Head south-east--towards the church` | `Head east-south--towards the church` |
| `the north-east-facing road` | `the south-east-facing road` | `the east-south-facing road` |

README.md says that a pair of steps that would come out like a diagonal gets a `then`, and the owner has settled that "north-east" is always one diagonal (NOTES.md). None of these is a chain of three compass words, like "north-east-north". So under full translation the walker loses the order of two steps, or is given an order that the guide never wrote. The first and fourth went wrong in all four full translations at 90 or 270 degrees. `east-north` and `north-east` alone come out right.

### For the owner to decide
Each of these is documented or looks deliberate, but could hurt a result or a volunteer.
1. **GO to a square that isn't a neighbor counts as a mistake.** A walker sent `GO H3`, two steps along a shortest route, got `BLOCKED`, and then walked that route in 12 steps. TRIALS charged 1 bump, 1 wrong turn and 1 recovery. GO to one's own square is a wrong turn too. The briefing doesn't say that the square must be a neighbor, so a guide's "go to H3" invites this. Should it be refused and not counted?
2. **Some ordinary words are still taken for grid references.** In `rotated_full` at 90 degrees, "go down the column a bit" arrived as "go down the row 1 bit", "follow the row 2 steps" as "follow the column H steps", and "turn b4 the church" as "turn f2 the church". Should more be refused as unclear?
3. **Some directions are still mistranslated without warning.** In the same trial, "row 3 - 5" arrived as "column G - 5", and "row three", "column 3" and "4C" arrived unchanged. With an en dash or a non-breaking hyphen, "east–north" arrived as "south–east".
4. **One slip ends a booking for good.** QUIT in a round abandons it at once, as does a line that's begun and not finished in five minutes, even while the partner is talking. CANCEL then gets `ERR over` and the IDs stay taken, so the pair can go on only under new IDs.
5. **A guide who is away when the walker arrives is never told so.** If the walker has sent NEXT, rejoining starts the next round at once, without the last one's messages or its END.
6. **Cancelling lets one ID play in two conditions.** p01 and p02 played round 1 in `rotated_full`, were cancelled and booked again, and played round 1 in `mirrored_raw_all`. Both trials are in the results. This is the open question in NOTES.md.
7. **Without `--booked-only`, a stranger can stop the experiment.** With 100 MB of memory, 17 walk-in trials of long messages filled it, and SAY and a walk-in's JOIN then got `ERR down`. The records could still be read, and survived a restart. The owner has accepted this for now.
