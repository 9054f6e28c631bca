# Notes

## Rules that must always hold
1. Every order of a night can be filled, all in one firing, with the wood that I'm given. One key at
   the start of each second is enough. That holds whatever I glaze or swap, and however earlier
   nights went. So a swap is refused when the old potter finds no firing, even if one exists or
   other swaps reach that load.
2. A pot's color and cracks come only from the heat and air of the chamber that it was fired in,
   even if I moved it there, and its note names what mattered most.
3. Closing a damper always does the same things: its chamber gets less air, so does the one below,
   and the one above gets less heat. At first it gets less smoke too, so a starved fire up there
   may, rarely, end up hotter. The most that has been measured is 19°.
4. Fresh wood eats oxygen before it gives much heat.
5. Wood leaves the pile only when I stoke, one split at a time, and I can't burn what I don't have.
6. A test ring never lies about the glazes in its chamber.
7. Time runs steadily, for ten minutes from dusk to dawn, and none is made up after a wait.
   - It waits at dusk, in a pause, under the handbook, the cabinet or a question, and while the
     window is too small. Nothing changes in the firing then, and there are no moves.
   - It waits at the start of each minute for my terminal, however slow that is, so I never lose a
     pot in minutes that it wasn't sent. Keys work meanwhile, and frames within a minute may be
     missed.
8. Watching the old potter never changes or loses my pots, and hers are never shown as mine.
9. Once a pot has reached 600°, no climb can crack it. From the first minute that its chamber reads
   600° or more, no climb counts or shows "too fast!".
10. Each night of a season counts exactly once. Practice, the old potter and reopening never change
    my score, cabinet or carried wood.
11. Every pot in the cabinet is one that I fired whole and glossy in that color, and it never leaves.
12. A swap never adds, loses or alters a pot or an order.
13. Saving never loses what's in a file. Being killed during a save leaves the old season or the new.
    - A save replaces only an earlier state of the same season, or a file that has gone missing. A
      file that's refused is untouched, and one that's been edited counts as damaged.
    - After a save fails, every screen says "not saved" until one works. Any dawn tries again, even
      in practice or the old potter's, and so does quitting by Esc, Ctrl-C or a signal. If that last
      try fails, a message names the file, and Esc and `y` exit with 1.
14. Esc never drops an unsaved night without telling me so and asking.
    - In the handbook, the cabinet or the glazing screen, it just closes that. Elsewhere it asks
      before it quits, in a window of any size, except at dusk, at either tally and at the season's
      end.
    - While the season isn't saved, an Esc that would quit or ask tries the save first. If that
      fails, it asks wherever I am, and never says that the night has counted.

## Other rules

### A night
- Every night's usual load has an order in each chamber, and calls for clean air in at least one
  and smoke in at least one. No order calls for a mixed color.
- A night's usual woodpile is what the old potter burned on it, and 15% more.
- Night 1 follows night 999.
- The weather may change at 22:30, 01:00 and 03:30. The top line gives the next change.
- A shut damper leaks a little. All three start half open.
- Each chamber has four test rings. Pulling one costs no heat, and it doesn't show cracks. It says
  "hot!" once a glaze is three quarters of the way to running, and "chalky dry" if it hasn't melted.
- A ring's line gives each glaze's color and progress until the pots are unloaded. A glaze that pots
  share is named once there, and its progress is written under each of them.
- Minutes of climbing too fast and of falling too fast are counted separately, and a warning gives
  that direction's. Where it leaves no room for a pot's whole name, the pot goes by its form.
- A pot counts the air at each minute's end, and not in every tick as the gauge does.
- Pots are judged as they are at 06:00, however hot the kiln still is.

### After dawn
- A column of a pot's chart stands for several minutes. It has their highest heat, and a color
  between clean and smoky by their share of smoke. If the glaze was molten, only those minutes
  count, and the column's character goes by the same thirds as a glaze's color.
- The tally lists the orders by where their pots stood.
- `o`, `r` and `n` work at either tally, and only there. `o` always starts her night at 20:00.
- Every screen of the old potter's firing, pots and tally says that it's hers, and her tally makes
  no remark. `m` works on all of them without asking, even while a question is up. It does nothing
  anywhere else, which includes the handbook, the cabinet and a window that's too small.

### Glazing and swapping
- The glazing screen opens at the first spare pot, and the arrows stop at all nine. A pot stays in my
  hand if its swap is refused, and while the cabinet is open. `s` in its own place puts it back.
- Swapping two spare pots in different chambers always works.
- Until `n` or reopening, I can always go back to a load that I've had that night. For as long, she
  remembers each load for which her search failed, whatever the spare pots are. That load is let
  through if other swaps have since shown her a way.
- She's said to be thinking after about a third of a second. If she answers sooner, every key that I
  typed meanwhile works afterwards, even `s`.
- At dusk, a chamber with orders for both airs has a line for each, and the advice to hold 50° above
  the melting points is given only for the other chambers. The cutaway shrinks to fit.

### Seasons
- `k` works over the handbook, the glazing screen and a question too, and closing the cabinet goes
  back to them. It does nothing in a window that's too small.
- A night counts as its dawn comes, so the cabinet has its pots before I've unloaded them.
- In practice, every screen says "practice", even the handbook, the cabinet and the old potter's.
