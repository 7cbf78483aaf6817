# Reviews

## 2027-01-09, of 3939f18 (after crossing out)

Two small bugs, both in the page. I found no wrong puzzle, false hint or panic, and no work that's
lost in a way that README.md doesn't warn of. Each case starts on Easy no. 1, with nothing saved.

### Bugs

1. **In a high contrast theme, a crossed-out number shows no mark.**
   - Input: turn on forced colors, as Windows' contrast themes do. I used Chromium's emulation of
     `forced-colors: active`. Right-click 0 for age 1, and press Hint.
   - Right answer: the 0 has a pencil mark and the 1 has a hint's mark, and they look different, as
     README.md and the ticket say.
   - What it did: both buttons look just as they did before, pixel for pixel. The marks are there, so
     Hint passes over them, but the player can't see what's crossed out, or whether a press made a
     mark or rubbed one out. A mark shows only on a number that's also logged.
2. **A held H takes hint after hint, and gives the answer away.**
   - Input: hold H down until it has repeated three times, which is about 0.6 seconds.
   - Right answer: one hint, "The island can't have sunk 0 in age 1…", and "Hints 1". A held F or X
     acts once, and so does Enter held on the Hint button. README.md has no rule for a held H, but
     neither the tally nor a spoiled answer can be taken back.
   - What it did: the three reasons flashed past, too fast to read. It ended on "That leaves one
     answer: the island sank 2 in age 1.", with "Hints 4 · Misses 0".

### For the owner to decide

I saw each of these. They're known gaps, or could be what you want.

- **Hint departs from the ticket when the pencil is wrong.** Cross out 0, 1 and 2 for age 1. The
  ticket has Hint give the 3 that's left, which would be false, so it rules the 3 out. The next hint
  says "That leaves one answer: the island sank 2", over four crossed-out numbers. Nothing says that
  the pencil was wrong.
- **Start over clears every mark, and Undo brings none back.** With only marks it doesn't ask, so one
  slip loses the reasoning on a Hard atoll. A reload does too. The ticket asks for this.
- **Two ways of starting over keep the marks.** Log 2, Start over, Clear it, Undo, cross out 0, and
  Redo. It asks "Start this atoll over?", and after Clear it the 0 is still in pencil. Start over in
  another tab leaves it too.
- **A double click on Hint takes two hints,** and the first can't be read.
- **On a narrow phone the log moves under the finger.** At 320 or 360 pixels wide, scroll to the log
  and tap 2 for age 1. The coach gains a line, and the log drops 20 pixels. A tap on the same spot a
  second later logs 1, where it would have taken the 2 out. It stays still at 390.
- **Saves can be lost, as README.md warns.** A browser that was killed a second after play lost a
  settled age and a hint. Two tabs that took a hint in the same instant counted one, ten times in
  ten. With storage full, a hint and a reload left "Hints 0", and a later win earned the star. The
  page did say that it couldn't save.

### What I tried

All on the built site, in Chromium. I tried no other browser, real phone or screen reader.

- All 2,997 atolls, read off the page and solved by a separate solver. Each has one answer, which
  gives the outline that's drawn, within its level's looking ahead. None took half a second to open.
- 24 random sessions of up to 350 steps, on all levels, against a separate model of painting, the
  log, both marks, Hint, Fill, the tally, Undo, Redo, Start over and reloads. They all agreed.
- Double clicks and taps on Sail on, Back to the cores, the switch and the numbers, at several widths
  from 360 to 1280. Held keys, capital letters, the menu key, long presses and dark mode.
- Back while Start over asks, coming back to the page after another tab has played, odd addresses,
  and damaged games and tallies.

## 2027-01-09, of b9c2d6c (a second look at the same code)

Two more bugs, both in how the page looks. I found no wrong answer, panic or wrongly given star. The
code hasn't changed since the review above, so its two bugs are still open. Each case starts with
nothing saved.

### Bugs

1. **With the browser's text set very large, the log covers part of the puzzle.**
   - Input: set Chromium's default font size to 24, which is "Very large" in its settings. Open Hard
     no. 12 in a window of 1024 by 768.
   - Right answer: the whole section shows, with its three cores. README.md says that the page fits
     windows from 320 pixels wide, and the puzzle needs every core.
   - What it did: the log and the picture from the air lie over columns N and O. One of the three
     cores is in N, and it can't be read or clicked. The tally and part of the coach's sentence are
     covered too, and nothing scrolls sideways. Easy no. 1 loses columns J and K. I saw blocks covered
     at widths of 861 to 960 and 1001 to 1080, and up to five columns of them. None were covered from
     1150, or at a font size of 20.
2. **On a touch screen, Erase still looks on after it's switched off.**
   - Input: on Easy no. 1, on a touch screen 390 pixels wide, tap Erase, and then tap it again. I
     used Chromium's emulation of touch.
   - Right answer: the button looks as it did at first, since the eraser is off.
   - What it did: three seconds later it was still shaded, pixel for pixel as when it was on. It
     cleared at the next tap elsewhere. A tap on B1 then painted age 1, with a tool that looked like
     the eraser. The only sign is in the log, where the held age is lit again.

### For the owner to decide

I saw each of these. They could be what you want.

- **After a click, Delete and Space act on another block.** A click doesn't move the keys' cursor, and
  hides it. On Easy no. 1, paint A-2, click E1 and press Delete. A-2 is cleared, and E1 keeps its age.
- **Just after a replay, a click paints a block that isn't under the pointer.** The island slides back
  for longer than the half second in which presses are ignored. On Hard no. 12, settle age 1, press
  Watch, and a second later click the section. A click 0.55 seconds after that one landed on L5, and
  painted L8, which came to rest there. It was right by 0.75 seconds. When a key or Back to the cores
  ends the replay, or it runs out, the same happens, and clicks were up to four rows off.
- **On a phone held sideways, most of the screen doesn't scroll.** At 844 by 390, on Hard no. 12, the
  log and the coach's words are below the screen. A swipe on the open sea, far from any block, does
  nothing. The player has to find the strip above the section or below it.
- **One damaged save drops every tick.** All the ticks are in one entry, "voyage". I cut its end off,
  and the next visit started it empty. An atoll that's still solved gets its tick back when it's
  opened, and keeps its star.
- **With a Russian keyboard layout, H does nothing,** though Ctrl+Z works.

### What I tried

All on the built site, in Chromium. I tried no other browser, real phone or screen reader.

- 24 atolls of all levels, played to a win with three hints in each age. For all 164 ages, the replay's
  sentence and its blocks agreed with a separate model. The longest hint fit from 320 to 1366 wide.
- Wins by hand, with the last press held for up to three seconds, by mouse and by touch. Wins with a
  second tab watching, and with tabs frozen on the same atoll and on another. Each kept its star.
- Storage that's blocked, which the page warns of, and storage that's cleared in mid-game. With 2,994
  atolls solved, a move still took under a tenth of a second.
- Keys after the focused button is disabled, and with the switch or the slider focused. The slider
  through Undo, a drag after Select All, and Back while the help is open.
- Font sizes from 16 to 32, short windows, a tablet, and phones held sideways.
