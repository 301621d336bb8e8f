# Notes

## Open questions
- **Whose left and right?** They're taken as the walker's own, as in "turn left", so a mirror swaps them and a rotation doesn't. "The left of the map" is treated the same way, and so is "that's right", since the relay knows words and not meanings.
- **Are N, S, E and W compass words?** They're taken not to be, since "P.S." has to pass unchanged. Nor are "up", "down" and "clockwise".
- **Does a pair that drops out still count toward the balance?** It does, since the spec balances the pairs that are assigned. So the numbers that finish can differ by more than one.

## Rules that must always hold
1. With full translation, a route that's correct on the guide's map is correct on the walker's.
2. Whatever I write that isn't a direction reaches my partner unchanged, and so does a kind of direction that the trial leaves alone.
3. I can always reach the destination, wherever I've wandered.
4. No condition ever has two more pairs than another.
5. My map is never the same way round as my partner's.
6. A walker who takes a shortest route is charged no wrong turn, extra step or recovery message.
7. A step or a message that the relay has confirmed stays in the lab's record, and a finished trial never changes.
