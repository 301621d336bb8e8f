# Notes

## Open questions
None.

## Rules that must always hold
1. With full translation, a route that's correct on the guide's map is correct on the walker's, if it's written in the vocabulary that README.md lists.
2. A message is either refused, with nobody else the wiser and no record changed, or is relayed and recorded. Then whatever isn't a direction reaches my partner unchanged, and so does a kind of direction that the trial leaves alone.
3. I can always reach the destination, wherever I've wandered.
4. No condition ever has two more pairs than another. A booked pair counts once, from the start of its first round.
5. My map is never the same way round as my partner's, and a new trial's destination never has the same name on both.
6. The lab's numbers for a trial are those of its transcript. A walker who takes a shortest route is charged no wrong turn, extra step or recovery message, even if they name a square that's further along it.
7. A step or a message that the relay has confirmed stays in the lab's record, and a finished trial never changes.
8. I'm never told my condition, or how my own message was rewritten, and a refusal says nothing of my condition or my partner's map. As the guide, I'm not shown where the walker has got to, and as the walker, I'm not shown the destination.
9. Under my ID, I only ever play with one partner, in one role and one condition, with the same turn between our maps, whatever is cancelled. The one exception is an ID that older records already have in two bookings.
10. Our rounds are played in order, one at a time, each at most once, and never more than were booked.
11. Rejoining changes no measure or transcript, and shows me nothing that staying connected wouldn't have.
12. If I come back in time and the relay can't save that, I'm not recorded as leaving for that absence.
13. Once I'm told that a booking is cancelled, nobody plays in it again, even after a restart. Cancelling changes no other booking, and no trial but its own running one.

## Other rules
**Lines**
- Commands may be in any case. A refused first line closes the connection, and a volunteer's later ones don't.
- A line may have 1,024 bytes. One with a control character other than a tab, or a mark that changes the direction of text, is refused.
- A volunteer is sent all that they've missed before their next line is answered, and before a shutdown closes their connection. At a shutdown, a caller who isn't in a trial just gets `END interrupted`.
- A volunteer who is partway through a line that's too long is told nothing until it ends, even that they've been replaced or cancelled. A shutdown gives them just `END interrupted`.

**Messages and steps**
- A hyphen is a single `-` with no space beside it. So "north east", "north--east" and "north–east" with a dash are separate steps, and "row 3 - 5" and "row 3–5" are relayed with only the row translated.
- The third word of a chain may be any compass word, as in "north-east-northwards".
- A hyphen ends a word, so "that right-hand road" is refused, and "that righthand road" isn't.
- The lone digit or letter of an unclear range may be on either side of the hyphen, so "3-row 5" and "step 2-row 5" are refused, but "row 3-row 5" isn't.
- The first letter of I'm, I'll, I've, I'd, i.e., e.g., c'mon or d'you is never a column, and none of their letters is a lone letter, so "row 3-I'm lost" is relayed.
- An unclear message gets `ERR unclear` even from a guide who is still waiting for a partner. The sentence is the same for every wording.
- A step leaves the walker facing the way that they went. A blocked one doesn't turn them.

**Leaving**
- A walk-in pair has one trial. A walk-in who hangs up or loses the network has left, and can't rejoin.
- Any volunteer has left after an hour's silence, or if a line that they've begun takes five minutes to arrive. While they wait for a partner or between rounds, they may be silent for 30 minutes, which count from the round's end or from a later line. Any other connection may be silent for a minute.
- A departure that isn't saved before the relay stops makes the trial `interrupted`, even after `BYE`.
- A booked participant's five minutes away count from when the relay saves that their connection has gone, by the machine's clock. If both are away, the absence that began first ends the round. One who was away when their round ended isn't sent the rest of it, or its END.
- A JOIN that can't be saved excuses only that participant's own absence, and never QUIT, silence or an unfinished line. It's in time too if their five minutes have yet to begin, unless their earlier connection then sends a line or closes cleanly. Even that doesn't undo it if the relay was answering that connection's line when the JOIN came, or if the next line is too long.

**Booked pairs**
- `NEXT` before the first round gets `OK`. Between rounds, a guide's GO gets `ERR role`.
- A replaced connection gets `ERR replaced` in place of anything that it has yet to be sent, and its later lines do nothing.
- A booking can still be cancelled if a departure that would abandon it has yet to be saved. A line that crosses with the CANCEL is still answered, but plays nothing.

**Results**
- A pair that drops out, or is cancelled once it has begun, still counts toward the balance, so the numbers that finish can differ by more than one.
- `REPORT n` counts a pair once even if its round n was repeated.
- An interrupted trial has no duration, and an ID is shown as it was booked.
- In the lab's CSV, a message gets a `'` where a spreadsheet might run it as a formula. So does one that it might convert, such as `1/2` or `true`, unless it names a square. No other cell does. Any row may have all its cells in quotes, as it does if an ID or a code begins with `ID`.
