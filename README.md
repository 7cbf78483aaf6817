# Cores From an Atoll

A geology puzzle. A volcano has sunk, and a reef has grown on its back. From a few drill cores, work
out how far the island sank in each age, and date every block in the reef's cross section.

It's a web page written in Stet, whose pages are experimental. It has only been tried in Chromium.

    stet run --watch    # serves it at http://127.0.0.1:8080, and needs Node 22.15 or later
    stet test           # runs the tests, many of them in Chromium
    stet prove          # proves the claims
    stet release        # writes the site to site/dist

## How to play

1. Read the cores, which show the age of some blocks and whether some are coral or sand.
2. Log how far the island sank in an age. The section draws that age's sea and its shallow water.
3. Click or drag to paint the blocks that the age left. A second click clears a block.

Ages settle from the oldest, once their sinking and their blocks are right. The picture from the air
then moves on, and Watch replays the story so far. Hint rules out one wrong sinking and says why, or
explains a column that's painted wrongly. Press `?` for the keys.

Each level has 999 numbered atolls, with addresses such as `?atoll=hard-12`. Easy has four ages, and
each can be deduced from those before it. Medium has six and Hard has eight, and to rule out a wrong
sinking from the cores you may have to look one or two ages ahead. The reef's outline is a further
clue, which is never needed. Your work is saved in the browser, but Undo's steps and the hints'
crossings-out last only until you leave the atoll.

## The rules

- In each age the whole island sinks by the same amount, which is 0 to 3 blocks.
- Then a column under 1 or 2 blocks of water builds coral up to the surface, and a deeper one gains
  one block of sand. One that isn't under water gains nothing.
- Younger rock never lies under older rock. The page refuses a label that would break this.
- The setter drills until every age's sinking can be deduced. Each time, it takes the column that
  leaves the fewest ages open, and then the fewest wrong sinkings. It never takes one that tells
  nothing new, or one that's beside a core.

The brief left some things open. Shallow means at most 2 deep, an age may have no sinking, and the
player is shown the first sea and today's. The volcano has a flooded crater, since under these rules
that's what gives a lagoon.

## What's proved

- Every column of a puzzle comes from one history, by the rules above. No rock is above the sea, and
  an age's coral ends at the same height in every column (growth.stet, puzzle.stet).
- Younger rock never lies under older rock, in the answer or in the player's labels (stack.stet).
- A puzzle's cores agree with its answer, and no other history fits those cores and today's sea.
  This is checked each time that a puzzle is made, and the check is proved never to pass a puzzle
  that has two answers (survey.stet, puzzle.stet). What it means for a sample to match a block is
  shared by the check and the claim, and is only tested.
- A game counts as won just when every sinking and every block's age is right (game.stet).
- Painting, erasing and logging never change a block that a core has dated, or spoil a settled age.
  Finding a block's sample is only tested. Undo and Start over do go back past settled ages.
- In a column that has no wrong label, an undated block is never refused its true age.

A proof says nothing about a call that panics.

## What's only tested

- That the setter finds a puzzle, and that it's an atoll. A test sets all 2,997, and nine of them are
  also solved by trying every history with a separate model.
- That the setter favors telling columns, and that a new game shows the cores' dates.
- The hints. Following them alone solves 36 atolls, and a sample of their sentences is read back.
- Saving, damaged saves, and two tabs on one atoll.
- All that the page draws and does: the mouse, touch and keys, Undo, the sea lines, the replay and
  fitting a phone. The picture from the air is an impression, which is blended from the section.

A number has to go on giving the same atoll, since saved games and links rely on that. Any change to
island.stet, setter.stet or the levels' table is likely to break it, and a test pins one of each level.

## The code

It's all in site/src.

| Part | Files |
|-|-|
| Rules | growth, survey, puzzle, stack, game |
| Setting puzzles | level, island, setter |
| Other plain functions | hints, words, stroke, cursor, commands, notes, sea_marks, layout, contours |
| State | play, replay, voyage |
| Views | app, masthead, section, blocks, scenery, sea_lines, coach, log_panel, lookout, aerial, help |

The page uses Stet's look, icons, dialog, tooltips, shortcuts and undo. It leaves these parts:

- extra/data_table, because the log is a few rows of buttons with nothing to sort or filter, and it
  turns on its side on a phone.
- extra/zoomable, because a drag has to paint and not pan. The browser's own pinch zooms the section.
- widgets/toasts, because a hint has to stay beside the blocks that it marks until the next move.
- widgets/tabs, because the levels are links to other addresses.
