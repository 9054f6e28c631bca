# Notes

## Rules that must always hold
1. Every order of a night can be filled, all in one firing, with the wood that I'm given. One key at
   the start of each second is enough. That holds whatever I glaze or swap, and however earlier
   nights went. So a swap is refused when the old potter finds no firing, even if one exists or
   other swaps reach that load.
2. A pot's color and cracks come only from the heat and air that its chamber had, and its note
   names what mattered most.
3. Closing a damper always does the same things: its chamber gets less air, so does the one below,
   and the one above gets less heat. At first it gets less smoke too, so a starved fire up there
   may, rarely, end up hotter. The most that has been measured is 19°.
4. Fresh wood eats oxygen before it gives much heat.
5. Wood leaves the pile only when I stoke, one split at a time, and I can't burn what I don't have.
6. A test ring never lies about the glazes in its chamber.
7. Time runs steadily, for ten minutes from dusk to dawn. I never lose a pot in minutes that my
   terminal wasn't sent, however slow it is. The night waits for it, and makes up no time.
8. Nothing changes in a pause, and there are no moves in one.
9. Watching the old potter never changes or loses my pots, and hers are never shown as mine.
10. Once a pot has reached 600°, no climb can crack it. From the first minute that its chamber reads
    600° or more, no climb counts or shows "too fast!". Earlier cracks stay, and falls still count.
11. Each night of a season counts exactly once. Practice, the old potter and reopening never change
    my score, cabinet or carried wood.
12. Every pot in the cabinet is one that I fired whole and glossy in that color, and it never leaves.
13. Being killed while saving leaves the old season or the new. A file that's refused is untouched.
14. A swap never adds, loses or alters a pot or an order.
15. A pot that I moved is judged only by the chamber that it was fired in.
16. Esc never drops an unsaved night without telling me so and asking.

## Other rules
- Every night's usual load has an order in each chamber, and calls for clean air in at least one
  and smoke in at least one. No order calls for a mixed color.
- The woodpile is what the old potter burned on that night, and 15% more. In a season, what I
  had left at the last dawn that counted joins it, up to 30 splits.
- Each chamber has four test rings. Pulling one costs no heat, and it doesn't show cracks. It says
  "hot!" once a glaze is three quarters of the way to running.
- Each chamber's latest ring stays written across the sky until the pots are unloaded, with the
  chamber, the time, and each glaze's color and progress. One that hasn't melted is "chalky dry".
  A glaze that pots share is named once, and its progress is still written under each of them.
- Every pot in a chamber has the same heat and air, wherever it stands.
- A pot counts the air at each minute's end, and not in every tick as the gauge does.
- A column of a pot's chart stands for several minutes. It has their highest heat, and a color
  between clean and smoky by their share of smoke. If the glaze was molten, only those minutes
  count, and the column also has a character for its air, by the same thirds as a glaze's color.
- Minutes of climbing too fast and of falling too fast are counted separately. "too fast! 7/10"
  gives that direction's, and at the tenth the pot reads "cracked" until dawn. Where the warning
  leaves no room for a pot's whole name, it goes by its form.
- A shut damper still leaks a little. All three start half open.
- Pots are judged as they are at 06:00, however hot the kiln still is.
- The weather may change at 22:30, 01:00 and 03:30. The top line gives the next change.
- Time also waits at dusk, while the handbook, the cabinet or a question is up, and while the window
  is too small.
- The night waits for a terminal at the start of each minute, so a slow one may miss frames within a
  minute. Keys still work while it waits.
- Esc asks before it quits, in a window of any size, except at dusk, at either tally and at the
  season's end. In the handbook, the cabinet or the glazing screen, it just closes that.
- While the season isn't saved, an Esc that would quit or ask tries the save first. If that fails,
  it asks wherever I am, and never says that the night has counted.
- Every screen of the old potter's firing, pots and tally says that it's hers, and her tally makes
  no remark. `m` works on all of them without asking, even while a question is up. It does nothing
  anywhere else, which includes the handbook, the cabinet and a window that's too small.
- `o`, `r` and `n` work at either tally, and only there. `o` always starts her night at 20:00.
- `p` pauses too, and capital letters work like small ones.
- Night 1 follows night 999. Without `--season`, nothing is saved.
- My glazes and swaps last through `r` and the old potter's firing. `n` and reopening give the usual
  load.
- Swapping two spare pots in different chambers always works, and so does going back to a load that
  I've already had that night, until `n` or reopening.
- After a swap, the old potter makes her usual moves if they still fill every order, and others if
  they don't.
- She remembers each load for which her search failed until `n` or reopening, whatever the spare
  pots are. It's still let through if other swaps have since shown her a way.
- She's said to be thinking after about a third of a second. If she answers sooner, every key that I
  typed meanwhile works afterwards, even `s`.
- The glazing screen opens at the first spare pot, and the arrows stop at all nine. A pot stays in my
  hand if its swap is refused, and while the cabinet is open. `s` in its own place puts it back.
- At dusk, a chamber with orders for both airs has a line for each, and the advice to hold 50° above
  the melting points is given only for the other chambers. The cutaway shrinks to fit.
- The tally lists the orders by where their pots stood.
- `k` works over the handbook, the glazing screen and a question too, and closing the cabinet goes
  back to them. It does nothing in a window that's too small.
- A night counts as its dawn comes, so the cabinet has its pots before I've unloaded them.
- A firing that I quit before dawn doesn't count, and the next try at that night isn't practice.
- In practice, the handbook, the cabinet and the old potter's screens say "practice" too.
- After a save fails, every screen says "not saved" until one works. Any dawn tries again, even in
  practice or the old potter's, and so does quitting by Esc, Ctrl-C or a signal. If that last try
  fails, a message names the file, and Esc and `y` exit with 1.
- A save replaces only an earlier state of the same season, or a file that has gone missing. If two
  games have one season open, the first to finish a night keeps it, and the other's saves fail.
- A season's file has a checksum, so one that's been edited counts as damaged.
