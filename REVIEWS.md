# Reviews

## 2027-01-07, after swapping (3fca142)

### Bug: pressing `s` again on a refused swap freezes the game, for a minute or more if it's held
- **Input.** Run `tmp/main --night 7`. Press `g`, `s`, and `↓` five times, so that you hold the lower
  chamber's copper dish and point at the upper's celadon bowl. Press `s` 30 times in a second or so,
  as holding the key does, and then Ctrl-C.
- **Right answer.** One wait of a few seconds, the refusal, and an exit. It's the same swap of the same
  load each time, so the answer can't change. The handbook promises "a few seconds", and README.md
  "several". Nothing shows that she's thinking, so pressing again is what a player would do.
- **What it did.** One press took about 3 s, and so did every further press. Ctrl-C was ignored until
  they were all done: 36 s after 10 presses, and 89 s after 30 (134 s on a busy machine).

### For the owner to decide
README.md or NOTES.md allows each of these, but a player could be hurt by it.
1. **A swap that can be won is refused, and the same load is accepted by another route.** On night 15,
   swapping the lower's shino bowl with the upper's celadon bowl gets "the old potter can't see how to
   fill every order that way". Now swap the celadon bowl with the middle's tenmoku bowl, the celadon
   bowl with the shino bowl, and the shino bowl with the tenmoku bowl. All three are made at once. That
   is exactly the load that was refused, and she fills 5 of 5 with 27 splits left. Night 76 does the
   same with the lower's rutile vase and the middle's tenmoku dish, by way of the upper's celadon dish.
   The ticket allows these swaps, and rule 1 is no reason to refuse them. See NOTES.md's open question.
2. **A swap that puts orders for both airs in one chamber is made with no warning, and can be very hard
   to win.** That's 173 of the 419 first swaps that are made on nights 1 to 20. With each of her own
   keys late at random within its second, she wins 51% of those firings, against 398 of 400 with the
   usual loads. Dusk still says to hold each chamber 50° above its glazes' melting points, which gives
   them much the same air. Only README.md gives the method, and `o` shows it only after a season's
   night has counted. To see one, swap night 1's jade dish with its amber cup.
3. **After a failed save, the question still says "Quit? This night has counted."** Open one season in
   two windows, stoke once in the first, doze both to dawn, and press Esc in the second. Its night is
   lost if you say yes. At the tally, Esc quits without asking. The screen does say "not saved", and
   there's a message after the exit, but by then it's too late to mend a folder or a disk and try again.

### What I tried, with nothing else found
- Every first swap between chambers on nights 1 to 120, with other routes to each refused load.
- 48 random nights in a season, reglazed and with four random swaps tried on each. Dusk named every
  order, and her moves filled them all when typed as keys. Then came random keys through retries and
  her firing, with resizing. Nothing panicked, and the score never changed. Dusk was also drawn in
  windows from 1 by 1 to 400 by 22 and 300 by 90.
- In the built program, on a terminal: a swap made, undone and made again after her firing and a retry;
  the clock's pace after a long search; and SIGTERM during a search, with a night still unsaved.
- Season files: through a link, cut short, empty, with CRLF, with an odd name, and past night 999. While
  in use: replaced by an older copy, by text and by a pipe, its folder moved, and shared by two games.
- I read the screens as text, and didn't see their colors.

### What's called proved
In a scratch copy, I made three slips at once, and `stet prove` still passed. README.md now says that
these three jobs are only tested.
- `Night.filled_by` counted the orders that were missed, so a season's score isn't proved.
- `firing.places` left out each chamber's first pot, so it isn't proved that the cabinet sees all nine.
- `App.note_save` took a failed save for one that worked.

## 2027-01-07, a second look at the same code (a51e87d)

The code hasn't changed since the review above, so its bug and its three questions still stand.

### Bug: on a slow or stalled terminal, the night runs on unseen, and a pause comes too late
- **Input.** Run `tmp/main --night 1` on an 80 by 24 pty, with `COLORTERM=truecolor`. Press Space and
  `qq1111`, and read its output for a second. Then stop reading for 30 s, as when a terminal freezes.
  Three seconds into that, press Space to pause. Then read again.
- **Right answer.** The night carries on from about 20:01, paused, with every pot whole. NOTES.md's
  rule 7 and README.md both say that a terminal that can't keep up slows the night and skips nothing,
  "so I never lose a pot in minutes that I didn't see". The owner asked for that in a281d68's ticket.
- **What it did.** The frame after 20:01 was 20:30. All three of the lower chamber's pots read
  "cracked", two of them ordered, and "too fast!" was never drawn. The pause began only at 20:30, 27 s
  after it was pressed. Without that Space, the pots crack just the same. It happened in every run.
- **In a season, the loss is for good.** Run `--night 1 --season FILE`, press Space, and stop reading
  for 615 s. The frame after 20:02 was 06:00. The night had been saved with 0 of 5 orders while the
  terminal still showed its first minutes, so any retry is practice.
- **A terminal that's only slow skips too.** With the same keys at 200 by 50, the game sends about
  360 KB a second. Read at 16 KB a second, the frames were 20:01, 20:06, 20:13 and 20:20, and a pot
  went from "too fast! 3/10" to "cracked" between two of them. At 80 by 24 and 7 KB a second, they were
  20:01, 20:03, 20:04, 20:08, 20:10 and 20:14, and the night ran at nearly its full pace.
- The test "a terminal that can't keep up slows the night…" passes. It uses a `Session`, and no terminal.

### For the owner to decide
1. **A start that fails for want of a terminal still begins the season.** Run
   `tmp/main --season new --night 5` with its input and output redirected. It says that there's no
   terminal, but leaves the file. The same command is then refused with "that season has begun".
   Nothing is lost, and leaving out `--night` opens it.

### What I tried, with nothing else found
- A whole season night in real time, in the built program, typing her moves for night 999. It took
  600 s and filled 5 of 5, and reopening gave night 1 with her 14 splits carried.
- Held keys in windows up to 400 by 110, SIGSTOP for 6 s, and a paste. The clock kept its pace on a
  terminal that read everything, and waited while the program was stopped.
- Ten screens in true color, 256 colors, 16 colors and with NO_COLOR. No text has its background's
  color. I looked at four of them as pictures, and only 16 colors spoil the cutaway and the pots.
- All 12,172 first swaps on the 999 nights that leave no chamber with orders for both airs, which is
  the ticket's own use. None was refused.
- Rule 3's exception, by closing a damper a notch at about 190,000 moments of her firings and of sloppy
  copies of them. The chamber above got hotter at some point in 2% of those, by more than 10° in 62,
  and by 19° at most.
- Dusk's advice to narrow the damper to 1/4 after "done", in each chamber of her firing on all 999
  nights. No pot cracked. A smoky order is often lost if the stoking stops then too, as README.md warns.
- The notes of 27,000 pots at 78 by 22, a quarter of them cracked. None was cut short or drawn over.
- Odd command lines, and season files named `-`, with `..`, with 255 bytes, with a newline or not in
  UTF-8, or that were devices.
