# Reviews

## 2027-01-07, after swapping (3fca142)

### Bug: pressing `s` again on a refused swap freezes the game, for a minute or more if it's held
- **Input.** Run `tmp/main --night 7`. Press `g`, `s`, and `↓` five times, so that you hold the lower
  chamber's copper dish and point at the upper's celadon bowl. Press `s` 30 times in a second or so,
  as holding the key does, and then Ctrl-C.
- **Right answer.** One wait of a few seconds, the refusal, and an exit. It's the same swap of the same
  load each time, so the answer can't change. The handbook promises "a few seconds", and README.md
  "several". Nothing shows that she's thinking, so pressing again is what a player would do.
- **What it did.** One press took about 3 s, and so did every further press. Ctrl-C was ignored until
  they were all done: 36 s after 10 presses, and 89 s after 30 (134 s on a busy machine).

### For the owner to decide
README.md or NOTES.md allows each of these, but a player could be hurt by it.
1. **A swap that can be won is refused, and the same load is accepted by another route.** On night 15,
   swapping the lower's shino bowl with the upper's celadon bowl gets "the old potter can't see how to
   fill every order that way". Now swap the celadon bowl with the middle's tenmoku bowl, the celadon
   bowl with the shino bowl, and the shino bowl with the tenmoku bowl. All three are made at once. That
   is exactly the load that was refused, and she fills 5 of 5 with 27 splits left. Night 76 does the
   same with the lower's rutile vase and the middle's tenmoku dish, by way of the upper's celadon dish.
   The ticket allows these swaps, and rule 1 is no reason to refuse them. See NOTES.md's open question.
2. **A swap that puts orders for both airs in one chamber is made with no warning, and can be very hard
   to win.** That's 173 of the 419 first swaps that are made on nights 1 to 20. With each of her own
   keys late at random within its second, she wins 51% of those firings, against 398 of 400 with the
   usual loads. Dusk still says to hold each chamber 50° above its glazes' melting points, which gives
   them much the same air. Only README.md gives the method, and `o` shows it only after a season's
   night has counted. To see one, swap night 1's jade dish with its amber cup.
3. **After a failed save, the question still says "Quit? This night has counted."** Open one season in
   two windows, stoke once in the first, doze both to dawn, and press Esc in the second. Its night is
   lost if you say yes. At the tally, Esc quits without asking. The screen does say "not saved", and
   there's a message after the exit, but by then it's too late to mend a folder or a disk and try again.

### What I tried, with nothing else found
- Every first swap between chambers on nights 1 to 120, with other routes to each refused load.
- 48 random nights in a season, reglazed and with four random swaps tried on each. Dusk named every
  order, and her moves filled them all when typed as keys. Then came random keys through retries and
  her firing, with resizing. Nothing panicked, and the score never changed. Dusk was also drawn in
  windows from 1 by 1 to 400 by 22 and 300 by 90.
- In the built program, on a terminal: a swap made, undone and made again after her firing and a retry;
  the clock's pace after a long search; and SIGTERM during a search, with a night still unsaved.
- Season files: through a link, cut short, empty, with CRLF, with an odd name, and past night 999. While
  in use: replaced by an older copy, by text and by a pipe, its folder moved, and shared by two games.
- I read the screens as text, and didn't see their colors.

### What's called proved
In a scratch copy, I made three slips at once, and `stet prove` still passed. README.md now says that
these three jobs are only tested.
- `Night.filled_by` counted the orders that were missed, so a season's score isn't proved.
- `firing.places` left out each chamber's first pot, so it isn't proved that the cabinet sees all nine.
- `App.note_save` took a failed save for one that worked.
