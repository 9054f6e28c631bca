# Notes

## Open questions
The spec leaves these open. Each has the answer that the game gives today.
- May I work the kiln while it's paused? No. A pause is for reading and thinking.
- How quick must I be for the orders to count as achievable? One key a second is always enough.

## Rules that must always hold
1. Every order of a night can be filled, all in one firing, with the wood that I'm given.
2. A pot's color and cracks come only from the heat and air that its chamber had, and its note
   names what mattered most.
3. Closing a damper always does the same things: its chamber gets less air, so does the one below,
   and the one above gets less heat.
4. Fresh wood eats oxygen before it gives much heat.
5. Wood leaves the pile only when I stoke, one split at a time, and I can't burn what I don't have.
6. A test ring never lies about the glazes in its chamber.
7. Time runs steadily, for ten minutes from dusk to dawn, and nothing changes while it's paused.
