# Notes

## Open questions
None.

## Rules that must always hold
1. With full translation, a route that's correct on the guide's map is correct on the walker's, if it's written in the vocabulary that README.md lists.
2. In a message that's accepted, whatever isn't a direction reaches my partner unchanged, and so does a kind of direction that the trial leaves alone.
3. I can always reach the destination, wherever I've wandered.
4. No condition ever has two more pairs than another. A booked pair counts once, from the start of its first round.
5. My map is never the same way round as my partner's.
6. A walker who takes a shortest route is charged no wrong turn, extra step or recovery message, even if they name a square that's further along it.
7. A step or a message that the relay has confirmed stays in the lab's record, and a finished trial never changes.
8. The lab's numbers for a trial are those of its transcript.
9. I'm never told my condition, or how my own message was rewritten. As the guide, I'm not shown where the walker has got to, and as the walker, I'm not shown the destination.
10. A message is either refused, with nobody else the wiser and no record changed, or is relayed and recorded.
11. Whether my message is refused, and what I'm told about it, says nothing of my condition or my partner's map.
12. Under my ID, I only ever play with one partner, in one role and one condition, with the same turn between our maps, whatever is cancelled. The one exception is an ID that older records already have in two bookings.
13. Our rounds are played in order, one at a time, each at most once, and never more than were booked.
14. Rejoining changes no measure or transcript, and shows me nothing that staying connected wouldn't have.
15. Once I'm told that a booking is cancelled, nobody plays in it again, even after a restart.
16. Cancelling changes no other booking, and no trial but its own running one.
17. The destination of a new trial never has the same name on both maps.
18. If I come back in time and the relay can't save that, I'm not recorded as leaving for that absence.

## Other rules
- A walk-in pair has one trial, in a new town. A pair's condition is drawn at random from those with the fewest pairs. A pair that drops out, or is cancelled once it has begun, still counts, so the numbers that finish can differ by more than one.
- The start never shares a row, a column or a diagonal with the destination, so a route's mirror image can't arrive by luck.
- "north-east" is one diagonal, but "north east", "north--east" and "north–east" with a dash are separate steps. The third word of a chain may be any compass word, as in "north-east-northwards".
- The first letter of I'm, I'll, I've, I'd, i.e., e.g., c'mon or d'you is never a column, and none of their letters is a lone letter, so "row 3-I'm lost" is relayed.
- A hyphen ends a word, so "that right-hand road" is refused, and "that righthand road" isn't.
- The lone digit or letter may be on either side of the hyphen, so "3-row 5" and "step 2-row 5" are refused, but "row 3-row 5" isn't.
- A hyphen is a single `-` with no space beside it. So "row 3 - 5", or "row 3–5" with a dash, is relayed with only the row translated.
- A step leaves the walker facing the way that they went. A blocked one doesn't turn them.
- Older records may have a bump for a square that wasn't a neighbor, and keep it.
- A walk-in who hangs up or loses the network has left, and can't rejoin. Any volunteer has left after an hour's silence, or 30 minutes' while waiting for a partner or between rounds. Any other connection may be silent for a minute.
- Silence between rounds counts from the round's end, or from a later line.
- A booked participant's five minutes away count from when the relay saves that their connection has gone, by the machine's clock. If both are away, the absence that began first ends the round, and only that participant's own failed JOIN makes it `interrupted`.
- A JOIN that can't be saved is in time too if it comes before their five minutes have begun, because the relay has yet to save or notice that their earlier connection has gone. It doesn't count if that connection then sends a line or closes cleanly, which shows that they weren't away. But it does if the relay was answering that connection's line at the time, and so can't tell which came first. A failed JOIN never excuses QUIT, an hour's silence or a line that's left unfinished for five minutes.
- A participant who was away when their round ended isn't sent the rest of it, or its END.
- Taking over a connection between rounds makes one ready, and isn't counted as a rejoin.
- A replaced connection gets `ERR replaced` in place of anything that it has yet to be sent, and its later lines do nothing. If it's partway through a line that's too long, it isn't told until that line ends.
- `NEXT` before the first round gets `OK`. Between rounds, a guide's GO gets `ERR role`.
- `REPORT n` counts a pair once even if its round n was repeated, and `REPORT 1` includes the walk-ins.
- An ID is shown as it was booked, and a code in capitals.
- A booking can be cancelled for as long as BOOKINGS shows it as `booked` or `begun`, even if a departure that would abandon it has yet to be saved.
- A line that crosses with the CANCEL of its writer's booking is still answered, but plays nothing. A participant who is partway through a line that's too long isn't told of the cancelling until that line ends.
- A line may have 1,024 bytes, and has five minutes to arrive once it's begun, or its writer counts as leaving, even if they're booked. One with a control character other than a tab, or a mark that changes the direction of text, is refused and not relayed.
- An unclear message gets `ERR unclear` even from a guide who is still waiting for a partner. The sentence is the same for every wording.
- Commands may be in any case. A refused first line closes the connection, and a volunteer's later ones don't.
- In the lab's CSV, a message gets a `'` where a spreadsheet might run it as a formula. So does one that it might convert, such as `1/2` or `true`, unless it names a square. No other cell does. Any row may have all its cells in quotes, as it does if an ID or a code begins with `ID`.
- A fault of the relay's that ends one connection makes that trial `interrupted`, and doesn't count as leaving. Nor does a departure that isn't saved before the relay stops, even after `BYE`.
- A volunteer who hasn't been replaced is sent all that they've missed before their next line is answered, and before a shutdown closes their connection. One who is then partway through a line that's too long just gets `END interrupted`, as do callers who aren't in a trial.
- An interrupted trial has no duration.
