# Cores From an Atoll

This is a puzzle for people who like geology. A volcano has sunk into the sea, and a reef has grown
on its back. You see the reef from the side, as a *section* of blank blocks with a few drill cores
through it. From the cores, you work out how far the island sank in each age, and date every block.

## The rules

- In each age the whole island sinks by the same amount, which is 0 to 3 blocks.
- Then a column under 1 or 2 blocks of water builds coral up to the surface, and a deeper one gains
  one block of sand. One that isn't under water gains nothing.
- Younger rock never lies under older rock. The page refuses a label that would break this.

You're shown the first sea and today's. The cores give the age of some blocks, and say whether some
are coral or sand. Only one history fits those clues.

You write each age's sinking in the *log*, and paint the age on its blocks. An age *settles* once it
and every older age have the right sinking and the right blocks. You win when they've all settled.

## Running it

It's a web page written in Stet, whose pages are experimental. It has only been tried in Chromium.
With Stet and Node 22.15 or later, run this and open http://127.0.0.1:8080/?atoll=easy-1.

    stet run --watch

### The first age of Easy no. 1

A block is named by its column's letter and its row's number. The first sea stood at the top of
row 0, on the line marked "start".

1. Read the cores. I2 is of age 1, so that age's sea reached row 2, and the island sank at least 2.
   If it had sunk 3, column C would have been too deep for coral, but C1 is coral. So it sank 2.
2. In the log, press the 2 of Age 1. The section draws that age's sea and its shallow water.
3. Paint the age in the cores. Column C was 2 deep, so click C1 and C2, or drag across them. A second
   click clears a block. The other two cores already show their blocks of age 1.
4. Press Fill, which carries the age across the other columns. You could also paint them by hand.

Eleven blocks set, and the *coach*, which is the strip under the section, says "Age 1 is settled."
The picture from the air moves on, and Watch replays the story so far. Now do the same for age 2.

If you're stuck, Hint rules out one wrong sinking and says why, or explains a column that's painted
wrongly. Press `?` for the help and the keys.

## What's proved

The proofs cover the game's rules, and not the page around them. **It's only tested that the page
applies the right rule at each press, and that it draws, words and saves the result.** The one
exception is the question before clearing, below.

The puzzle (growth.stet, survey.stet, puzzle.stet, setter.stet):

- Every column comes from one history, by the rules above. No rock is above the sea, and an age's
  coral ends at the same height in every column.
- The cores agree with the answer, and each sample has a block to itself.
- No other history fits the samples and today's sea.
- Given the ages before it, each wrong sinking can be ruled out from the cores and today's sea. That
  takes no looking ahead on Easy, at most one age on Medium, and at most two on Hard.

The last three are checked each time that a puzzle is made, and the check is proved never to pass a
puzzle that breaks them. That the setter finds one that passes is only tested.

The game (stack.stet, game.stet, face.stet, stroke.stet, notes.stet):

- Younger rock never lies under older rock, in the answer or in your labels.
- A new game has just the cores' dates and an empty log.
- A block always shows what its core tells. Until its age is settled, it shows only that and your
  label.
- Painting or erasing a block changes no other block, and not the log.
- Painting or erasing is refused just when there's no block, a core has dated it, its age or the
  brush's is settled, or its column would be out of order. The reason that's given is true.
- Painting a block with the age that it already has is allowed, and changes nothing. A click, unlike
  a drag, then tries to erase it.
- In a column that has no wrong label, an undated block is never refused its true age.
- A drag gives the brush's age to any block that it changes, or clears it if the brush is the eraser.
  Which blocks it crosses is only tested.
- Logging changes just that age's entry, and nothing if the age is settled.
- Painting, erasing and logging never change a core's date or spoil a settled age. Undo and Start
  over do go back past settled ages.
- A game is won just when every sinking and every block's age is right.
- A save that's read back intact restores all of your labels and your log.

The question before clearing (app.stet):

- Start over never clears an entry in the log or a label of yours until you've said yes.
- Redo never repeats a step that was recorded as a clearing until you've said yes. That "Clear it" is
  recorded as one is only tested.

Fill (game.stet, fill_rule.stet, fill_spec.stet):

- It's refused just for the three reasons under "Fill", below. It gives the first that applies and
  the leftmost column, and then changes nothing.
- Otherwise the layer takes the age, the age comes off every other block, and all other labels stay.
  The age then settles just when its entry is right.
- It never changes the log, a drilled column or a settled age, or puts younger rock under older.
- It can't read the answer. It's given only the reef's outline, the labels, the log, which columns
  are drilled, the oldest unsettled age and today's sea.

The tally (tally.stet):

- Counting never lowers a tally, and nothing alters it once it's fixed.
- Until then, a hint adds one, and a miss adds one just when its age and sinking are new.
- Fixing a tally gives a star just when it has no hint and no miss. One that has either never gets a
  star.

When to count, and fixing the tally at the first win, are up to the page, so they're only tested.

The log's marks (marks.stet):

- The pencil crosses out a number that has no mark, and rubs out a pencil mark. It never removes a
  red mark or turns it to pencil.
- Ruling a number out makes its mark red. Neither that nor the pencil changes another number's mark.
- An age's crossed-out numbers, which Hint passes over, are just those with either kind of mark.

It's only tested that the pencil leaves the labels, the log and the tally alone, and that red marks
last until you start over, reload or leave.

The hints, whatever the labels, the log and the marks are (hints.stet):

- There's a hint just when the game isn't won. It never rules out the true sinking, or gives a false
  one.
- Its reason is true, whether that's the log's total, the samples that a sinking would contradict, or
  a column's depth and its wrong blocks.
- If the oldest unsettled age has no entry, it rules out a wrong sinking that has no mark. Once all
  three wrong ones are marked, it gives the true one.
- If the entry is wrong, it rules that out. If it's right, it rings a column's wrong blocks, and the
  lowest of them can be put right at once. That following hints leads to a win is only tested.
- A column's hint outlasts a move just when the move only put ringed blocks right, left some wrong
  and reopened no settled age. It then rings just the column's blocks that are still wrong for its
  age.
- Finding a hint always ends, and never runs out of reasons. This leaves out running out of stack,
  and sums that would overflow on an absurdly deep island.

Apart from that last rule, the proofs don't say that the code never panics. They also share three
things with the code: how deep coral grows, the most that an age can sink, and the sum that gives the
sea's level. Those are tested against a separate model.

## What's only tested

- Every number gives a puzzle, which is an atoll whose cores stand apart. A test sets all 2,997, and
  nine of them are also solved by trying every history with a plain model (model.tests).
- The setter favors telling columns. On Medium, its choice is compared with the model's.
- The hints' sentences are true. On generated atolls with scribbled labels, a random log and random
  pencil marks, a test reads each one, checks it against the model, and does what it says until the
  game is won. Another follows the page's own hints to a win on Easy no. 1.
- The coach's next step is tested for every entry in every age of generated atolls. It names the row
  of the log's sea, or asks for a smaller sinking if that would be above today's.
- Fill's sentences and its step for Undo are tested on the page. Its rule is also compared with the
  model, for every entry in every age of scribbled atolls.
- Saving, old and damaged saves, Undo, Redo and two tabs on one atoll are tested on the page. Four
  random sessions are also compared with a plain list of games.
- Crossing out is tested on the page, and three random sessions are compared with a plain model of
  the marks. No test can see the browser's menu, so that it stays shut was checked by hand.
- The rest of what the page draws and does is tested by using it. That covers the mouse, touch and
  keys, held keys and double clicks, Start over's question, the tally, the sea lines, the replay, the
  arrows' focus and fitting the window.
- Large text, and how the marks and Erase look in each theme, are tested by the .mjs scripts in
  test/. They drive Chromium themselves, since Stet's test tabs can't set the browser's font size,
  force colors or read the screen. Touch and contrast themes are Chromium's emulation of them.

## The finer rules

### Atolls and addresses

Each level has 999 numbered atolls, with addresses such as `?atoll=hard-12`. Easy has four ages,
Medium has six and Hard has eight. The reef's outline is a further clue, which is never needed. The
volcano has a flooded crater, since under these rules that's what gives a lagoon. The picture from
the air is an impression, which is blended from the section.

The *setter*, which makes the puzzles, drills until every age's sinking can be deduced. Each time, it
takes the column that leaves the fewest ages open, and then the fewest wrong sinkings. It never takes
one that tells nothing new, or one that's beside a core.

A bare address stays as it is, and opens the atoll that was last opened or played in any tab, so a
bookmark of it resumes. After a reload it can therefore be another atoll than it was, and so can Back
to it. The arrows to the previous and the next atoll keep the focus when they're used, and at no. 1
or no. 999 the disabled one hands it to the other. A win offers "Sail on", except at no. 999.

### Fill

Fill, or F, acts on the oldest unsettled age, and leaves the brush as it is. That age's *layer* is
the blocks that the rules would give it on top of the settled rock, if its entry in the log were
right. Places outside the reef's outline don't count.

Fill is refused if the age has no entry, or else if its sea would be above today's, or else if a
drilled column's blocks of that age aren't just the layer's. It doesn't check coral against sand.

Otherwise it paints the layer, over any label of yours. That's one step for Undo, or none if no label
changed, and any hint goes. If the age doesn't then settle, that's a *miss*. The labels stay, the
sinking is ruled out, and the coach says so until the next press.

### Hints

A hint rings the blocks that it speaks of, and stays until the labels or the log change, here or in
another tab. But a column's hint outlasts a move in its own tab, even Undo or Redo, that does nothing
but put ringed blocks right. It goes with the last of its rings.

Hint passes over crossed-out numbers only while the age has no entry, and it's true even if your
pencil is wrong. If you've crossed out the answer, the one number that's left is wrong, so Hint rules
it out. With all four crossed out, it gives the true one, in the usual words, and leaves your mark.

### Crossing out

While the log's Cross out switch is on, pressing a number of an unsettled age crosses it out in
pencil instead of logging it, and pressing it again rubs that out. A right click does the same at any
time. The switch is off when an atoll opens, and only a press on it or X flips it.

- A pencil mark is gray. The mark of a hint or a miss is red, and slants the other way. A screen
  reader is told of each, as the number's description. In a contrast theme, the marks on unlogged
  numbers take the theme's color, and keep their slants.
- A red mark replaces a pencil one. A number can be both logged and marked.
- Both kinds belong to their tab, and last until you start over, reload or leave the atoll. They
  aren't steps for Undo.
- The pencil never changes a label, the log, the tally or the brush, and it leaves a hint showing.

### Starting over

Start over asks first whenever there's a label of yours or an entry in the log. Marks and the tally
aren't work for it to ask about. No key or press changes the game while it asks, and a change to this
atoll from another tab withdraws the question. "Clear it" is a step that Undo takes back. Redo of
that step asks the same question, and "Keep playing" leaves it there to redo.

### The tally

Each atoll has a tally of hints and misses. The first win fixes it for good, and gives the atoll a
tick, which is a star if there were no hints and no misses.

- A hint counts one, unless it's the one that's already up. A hint is still up while a refusal or a
  replay covers it, and when you've put some of its ringed blocks right.
- A miss counts once for each age and sinking. A refusal is free.
- Undo, Redo and Start over leave the tally alone.
- Two tabs add to one tally. A change to the tally alone leaves the other tab its hint, its Undo
  steps and any open question.
- A game from before there were tallies starts at zero. An atoll that was solved by then keeps its
  tick, and never has a tally or a star.

### Presses, held keys and double clicks

Using a tool or the log, by a press or by its key, ends a replay, a drag, and the sentence of a
refusal or a miss. During a replay, a press on the section, a key that paints or F only ends the
replay.

A held shortcut acts once, apart from Undo and Redo, which repeat. Separate presses of a key each
act, however quick. The mouse and fingers are held off for half a second in three cases:

- After Fill or Hint, a press on the same spot neither fills nor takes a hint, unless there was a
  move between them.
- After a press that closes a dialog, one on the same spot doesn't paint the block behind it.
- After a press on the section that ends a replay, no press paints, wherever it is.

### Saving

Your work and your tallies are saved in the browser's ordinary storage. A browser that's killed can
lose its last minute or so of saves, and if two tabs save one atoll in the same instant, one's move
or count is lost. Undo's steps last only until you reload or leave the atoll, or another tab changes
it. A tally whose save can't be read shows as zero, and earns no star. A count that couldn't be saved
is gone after a reload, and then doesn't cost the star.

### How it looks

- At any browser font size from 16 to 24, and any width from 320 pixels, no panel covers a block, a
  tool, the tally or the coach's words. Larger text gets the one-column layout in a larger window,
  and tools that don't fit take a second row.
- The coach always has room for its longest sentence. So at the usual font size, the log's numbers
  stay put whatever it says, until the atoll is won.
- Erase is filled in just while it's on, wherever the mouse is. On a touch screen, a tap leaves no
  shade on a tool.

### Known limits

- A click doesn't move the keys' cursor, so Space and Delete act where the arrows left it.
- Just after a replay, while the island is still sliding back, a click paints the block that will
  come to rest under the pointer.
- A swipe on the section doesn't scroll the page.
- Redo of "Clear it", and Start over in another tab, keep the log's marks.
- Damage to the saved ticks drops each of them until its solved atoll is opened.
- Letter keys need a Latin keyboard layout.

## The code

    stet test --scripts # runs the tests, many of them in Chromium
    stet prove          # proves the claims
    stet release        # writes the site to site/dist

The program is in site/src. Begin with growth.stet for the world's rules, and with play.stet for what
each press does. site/layouts.css names the page's layouts, and has every rule for a window's size.

| Part | Files |
|-|-|
| Rules | growth, survey, puzzle, stack, game, face, fill_rule, fill_spec, tally, marks |
| Setting puzzles | level, island, setter |
| Other plain functions | hints, words, stroke, press, cursor, commands, notes, steps, sinking_log, layout, contours |
| State | play, which joins saved_game, strokes, hand, advice, replay, score and voyage |
| Views | app, masthead, section, blocks, scenery, sea_lines, coach, log_panel, lookout, aerial, help |

Each subject's tests are in one .tests file, such as press.tests for held keys and double clicks,
start_over.tests for the question before clearing, and window.tests for fitting the window. They
share Easy no. 1's answer from examples.tests, and steps on the page from player.tests. The spec
functions and the tests' models look like copies of the code, but must stay apart from it, so that
one slip can't change both.

A number has to go on giving the same atoll, since saved games and links rely on that. Any change to
island.stet, setter.stet or the levels' table is likely to break it, so setter.tests pins the floors,
history and samples of all 2,997, by a hash for each level. That test runs as native code, and
test/published_atolls.sh runs it again as the page's JavaScript.

The page uses Stet's look, icons, dialog, tooltips, shortcuts and undo. It leaves these parts:

- extra/data_table, because the log is a few rows of buttons with nothing to sort or filter, and it
  turns on its side on a phone.
- extra/zoomable, because a drag has to paint and not pan. The browser's own pinch zooms the section.
- widgets/toasts, because a hint has to stay beside the blocks that it marks while it's followed.
- widgets/tabs, because the levels are links to other addresses.
