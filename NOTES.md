# Notes

## Open questions
- **Is "3-row 5" unclear, like "row 3-5"?** It's taken to be, since a lone digit or letter on either side of the hyphen would go untranslated. So "step 2-row 5" is refused too, but "row 3-row 5" isn't.
- **Whose left and right?** They're taken as the walker's own, as in "turn left", so a mirror swaps them and a rotation doesn't. "The left of the map" is treated the same way.
- **Are N, S, E and W compass words?** They're taken not to be, since "P.S." has to pass unchanged. Nor are "up", "clockwise", "the third row", "rows 3 and 5", "row3", "col C" or "C-4" directions. So rule 1 is about routes in the vocabulary that README.md lists, and volunteers are told to write compass words in full.
- **Is "north-east" ever two steps?** It's taken to be one diagonal, so a quarter turn makes it "south-east". If the guide meant north and then east, that's the wrong order. Turning each word in its place would suit both readings, but partners would hear the unnatural "east-south".
- **Does a pair that drops out still count toward the balance?** It does, since the spec balances the pairs that are assigned. So the numbers that finish can differ by more than one.
- **May anyone who reaches the port join as often as they like?** They may, since the spec has no sign-in. So a script could add trials to the results, or fill memory at about 5 MB a trial. Then every pair's moves and messages are refused until the relay gets more memory, though the lab can still read its records. A code for each volunteer would stop that.

## Rules that must always hold
1. With full translation, a route that's correct on the guide's map is correct on the walker's.
2. In a message that's accepted, whatever isn't a direction reaches my partner unchanged, and so does a kind of direction that the trial leaves alone.
3. I can always reach the destination, wherever I've wandered.
4. No condition ever has two more pairs than another.
5. My map is never the same way round as my partner's.
6. A walker who takes a shortest route is charged no wrong turn, extra step or recovery message.
7. A step or a message that the relay has confirmed stays in the lab's record, and a finished trial never changes.
8. The lab's numbers for a trial are those of its transcript.
9. I'm never told my condition, or how my own message was rewritten. As the guide, I'm not shown where the walker has got to, and as the walker, I'm not shown the destination.
10. A message is either refused, with nobody else the wiser and no record changed, or is relayed and recorded.
11. Whether my message is refused, and what I'm told about it, says nothing of my condition or my partner's map.

## Other rules
- A pair has one trial, in a new town. Its condition is drawn at random from those with the fewest pairs.
- The start never shares a row, a column or a diagonal with the destination, so a route's mirror image can't arrive by luck.
- "north-east" is one diagonal, but "north east", "east-north" and "north-east-north" are separate steps.
- The first letter of I'm, I'll, I've, I'd, i.e., e.g., c'mon or d'you is never a column, and none of their letters is a lone letter, so "row 3-I'm lost" is relayed.
- A hyphen ends a word, so "that right-hand road" is refused, and "that righthand road" isn't.
- A hyphen is a single `-` with no space beside it. So "row 3 - 5", or "row 3–5" with a dash, is relayed with only the row translated.
- A step leaves the walker facing the way that they went. A blocked one doesn't turn them.
- Hanging up or losing the network counts as leaving, and nobody can rejoin a trial. So does silence for an hour, or for 30 minutes while waiting for a partner. Any other connection may be silent for a minute.
- A line may have 1,024 bytes, and has five minutes to arrive once it's begun, or its writer counts as leaving. One with a control character other than a tab, or a mark that changes the direction of text, is refused and not relayed.
- Commands may be in any case. A refused first line closes the connection, and a volunteer's later ones don't.
- In the lab's CSV, a message gets a `'` where a spreadsheet might run it as a formula. So does one that it might convert, such as `1/2` or `true`, unless it names a square. No other cell does.
- A fault of the relay's that ends one connection makes that trial `interrupted`, and doesn't count as leaving. Nor does a departure that isn't saved before the relay stops, even after `BYE`.
- A volunteer is sent all that they've missed before their next line is answered, and before a shutdown closes their connection. One who is then partway through a line that's too long just gets `END interrupted`, as do callers who aren't in a trial.
- An interrupted trial has no duration.
