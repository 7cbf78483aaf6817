# Reviews

## 2027-01-09, of 3939f18 (after crossing out)

Two small bugs, both in the page. I found no wrong puzzle, false hint or panic, and no work that's
lost in a way that README.md doesn't warn of. Each case starts on Easy no. 1, with nothing saved.

### Bugs

1. **In a high contrast theme, a crossed-out number shows no mark.**
   - Input: turn on forced colors, as Windows' contrast themes do. I used Chromium's emulation of
     `forced-colors: active`. Right-click 0 for age 1, and press Hint.
   - Right answer: the 0 has a pencil mark and the 1 has a hint's mark, and they look different, as
     README.md and the ticket say.
   - What it did: both buttons look just as they did before, pixel for pixel. The marks are there, so
     Hint passes over them, but the player can't see what's crossed out, or whether a press made a
     mark or rubbed one out. A mark shows only on a number that's also logged.
2. **A held H takes hint after hint, and gives the answer away.**
   - Input: hold H down until it has repeated three times, which is about 0.6 seconds.
   - Right answer: one hint, "The island can't have sunk 0 in age 1…", and "Hints 1". A held F or X
     acts once, and so does Enter held on the Hint button. README.md has no rule for a held H, but
     neither the tally nor a spoiled answer can be taken back.
   - What it did: the three reasons flashed past, too fast to read. It ended on "That leaves one
     answer: the island sank 2 in age 1.", with "Hints 4 · Misses 0".

### For the owner to decide

I saw each of these. They're known gaps, or could be what you want.

- **Hint departs from the ticket when the pencil is wrong.** Cross out 0, 1 and 2 for age 1. The
  ticket has Hint give the 3 that's left, which would be false, so it rules the 3 out. The next hint
  says "That leaves one answer: the island sank 2", over four crossed-out numbers. Nothing says that
  the pencil was wrong.
- **Start over clears every mark, and Undo brings none back.** With only marks it doesn't ask, so one
  slip loses the reasoning on a Hard atoll. A reload does too. The ticket asks for this.
- **Two ways of starting over keep the marks.** Log 2, Start over, Clear it, Undo, cross out 0, and
  Redo. It asks "Start this atoll over?", and after Clear it the 0 is still in pencil. Start over in
  another tab leaves it too.
- **A double click on Hint takes two hints,** and the first can't be read.
- **On a narrow phone the log moves under the finger.** At 320 or 360 pixels wide, scroll to the log
  and tap 2 for age 1. The coach gains a line, and the log drops 20 pixels. A tap on the same spot a
  second later logs 1, where it would have taken the 2 out. It stays still at 390.
- **Saves can be lost, as README.md warns.** A browser that was killed a second after play lost a
  settled age and a hint. Two tabs that took a hint in the same instant counted one, ten times in
  ten. With storage full, a hint and a reload left "Hints 0", and a later win earned the star. The
  page did say that it couldn't save.

### What I tried

All on the built site, in Chromium. I tried no other browser, real phone or screen reader.

- All 2,997 atolls, read off the page and solved by a separate solver. Each has one answer, which
  gives the outline that's drawn, within its level's looking ahead. None took half a second to open.
- 24 random sessions of up to 350 steps, on all levels, against a separate model of painting, the
  log, both marks, Hint, Fill, the tally, Undo, Redo, Start over and reloads. They all agreed.
- Double clicks and taps on Sail on, Back to the cores, the switch and the numbers, at several widths
  from 360 to 1280. Held keys, capital letters, the menu key, long presses and dark mode.
- Back while Start over asks, coming back to the page after another tab has played, odd addresses,
  and damaged games and tallies.
