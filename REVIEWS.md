# Reviews

## 2027-01-08, of fde762d

Two bugs. Both were seen in the release build, in Chromium.

### Bugs, worst first

**1. Of two links that open together, one puzzle is lost, and its tab shows free play.**

- **Input:** with nothing saved, middle-click two different puzzle links on another page, a second
  apart, while the game's script takes two seconds to download. On a fast connection, load the two
  links in two tabs at once. I used TICKET.md's "Mind the gap" under two names.
- **Right answer:** each tab shows its own puzzle, and Puzzles lists both. README.md says that "a link
  that has been sent always opens the puzzle that it did", and that no puzzle is dropped for a new
  one. It warns that two saves at once may lose a move, but here nobody has made one.
- **What it did:** one tab shows its puzzle, and the other shows Free play, with no notice. Puzzles
  lists only one. The code has gone from the address too, so the player has to find the link again.
  That happened in 5 of 5 tries with the slow download, and in 16 of 16 with the loads up to 0.1 s
  apart. Of five links at once, one or two were kept. On a fast connection, loads 0.2 s or more apart
  were all kept.

**2. On a shorter phone, the score isn't on the first screen.**

- **Input:** open level 8 or free play on a touch screen of 375 by 667, 390 by 664 or 360 by 640.
- **Right answer:** README.md says that "on a phone, either way up, the water, the tools and the score
  are all on the first screen". It only tests 390 by 800 and 844 by 390, but the rule names no size.
- **What it did:** the score lies from 688 to 748 pixels down, wholly off the screen, and Start over
  is cut off. So a win, and Make a puzzle, can't be seen without scrolling. In levels 3 and 6 the
  score is partly cut off. On its side at 568 by 320, the bath stands on end and runs off the screen,
  and no level shows its score.

### Gaps for the owner to decide

README.md names the first five. I tried the first four, and each happens as it says.

- **Two windows that move at once lose a move, with no notice.** With one in level 1 and one in level
  4, four pieces were placed in each at the same moments. They kept three and one.
- **A best from before Beat that may not be sendable.** In the earlier game, win "Mind the gap" with 3
  pieces and add a fourth. Today's game offers Beat that, and then asks for the 3 to be built again.
- **A tab that still runs an earlier game erases newer data, with no notice.** One change of level is
  enough. A tab from before Beat that drops the best's harbor, with the result above. One from before
  puzzles empties the list, though a puzzle's link brought back its harbor and best.
- **A tab whose save failed stays unsaved once another tab has saved,** even when there's room again.
  It says that it couldn't save. A reload then lost its puzzle, harbor and best.
- **A link holds its answer,** so Beat that gives the sender's best harbor to a friend who decodes it.
- On an upright phone, "You have 30 puzzles. Remove one…" covers the Puzzles button, until the notice
  is closed or its 15 seconds are up.

### Tried, and found right

- The cards for 150 random harbors, under all three rhythms, against a separate model of the waves,
  channels, berths and surfers. Some were nearly full, and some were walled off. All agreed.
- 21 odd names through the maker to another browser, with emoji, invisible characters and half a
  surrogate pair among them. Broken links, and the game in a subfolder or with a query.
- Beat that twice, by mouse and by touch, after Start over and a reload, with 30 puzzles, with full
  storage, and from a save that the earlier game wrote. Lift out's look at the ticket's three sizes.
- The same link twice, Back and Forward after a link, a 31st puzzle, Remove, Undo's key behind a
  dialog, and a drag that ends off the canvas.

I didn't try a real phone, another browser, a screen reader or the sounds.

## 2027-01-08, of e6e05ed

A second look at the same code, so the two bugs above are still open. Two more were seen in the
release build, in Chromium. Columns and rows count from 1.

### Bugs, worst first

**1. A winning click can place two pieces, and so lose the win and its star.**

- **Input:** use a mouse in a window of 1280 by 790, with scrollbars that take up room. In level 8,
  put these at (column, row):
  - quay at (8, 10), (8, 12), (9, 2), (9, 11) and (10, 1), and sponge at (10, 8), (13, 6), (18, 9)
    and (19, 6);
  - a dinghy jetty at (19, 5) and a tug jetty at (11, 10), both facing the taps, a dinghy jetty at
    (21, 7) facing down, and a ferry jetty at (23, 8) facing up.

  Then click a quay into the right-hand quarter of (18, 8), and let the mouse slip down one pixel
  while its button is held.
- **Right answer:** one quay, "Happy, and on par!" and a best of 14, as the same click gives at 1280
  by 900. README.md says that "a drag builds on just the tiles that it crosses".
- **What it did:** it showed the win while the button was down, a scrollbar appeared, and the bath
  moved under the pointer. A second quay went in at (19, 8). The score ended at "4 of 6 happy" with 15
  pieces, and no best or star was saved. Undo takes out both quays. It happened in 4 of 4 tries, and
  at 1280 by 755, 1366 by 768 and 1440 by 790 too. A click that doesn't slip, or is nearer the middle
  of the tile, is fine.

**2. A quick drag round a corner builds on tiles that it never crossed, and skips some that it did.**

- **Input:** in level 8, with Quay in hand, drag from (12, 3) to (19, 3) and on to (19, 9), without
  stopping at the corner. I sent a point every 8 ms.
- **Right answer:** an L of 14 blocks. README.md says that a drag builds on just the tiles that it
  crosses, "however fast it goes". The browser had the corner among its points in every try.
- **What it did:** it cut the corner. At 390 by 800 by touch, with the processor slowed four times to
  stand for a slow phone, a drag of 0.8 s went wrong in 5 of 6 tries. Once it built on (16, 4),
  (17, 4), (17, 5), (18, 5) and (18, 6), and left five tiles of the L empty. At full speed with a
  mouse, a drag of 0.2 s put the corner block at (18, 4) in 5 of 6 tries, and one of 0.4 s in 1 of 6.
  Drags of 120 ms a tile or slower were right.

### Gaps for the owner to decide

README.md names only the first.

- **Start over, one more piece and a reload lose a harbor for good.** In free play that includes the
  port that it came with, which nothing brings back.
- **At 844 by 390, Start over comes up just where the maker's Back was.** Two taps on Back, 0.3 s or
  more apart, empty free play. Undo brings it back.
- **A pinch on the bath builds a wall,** and doesn't zoom.
- **A save that can't be read starts a new game, with no notice.** I cut one short by hand. Its text
  is kept in storage under another key, but the page doesn't offer it.
- **Without WebAssembly the page is blank,** and doesn't say why.
- **An address whose path starts with two slashes loses its folder.** After a link to `//game/`, both
  the address and Copy link point at `/`.

### Tried, and found right

- About 4,600 random presses, drags, keys, buttons, links and turns of the screen, in two tabs, by
  mouse and by two fingers. The game never stopped with an error.
- 1,040 moves and then Undo, which went back just 1,000. Memory stayed level over 150 changes of level
  and two idle minutes.
- A frozen tab, and one brought back by Back, after another had won their puzzle. With storage
  blocked, a puzzle plays and can be sent back, and the page says that it can't save.
- Winning and sending back by keys. Shortcuts with nothing in focus, with Caps Lock, and as Russian
  and French keyboards send them. Typing a name with shortcut letters or an input method, and
  reordering guests by touch.
- Links in folders with spaces, accents or escapes. Dark mode and forced colors. At 14 more sizes,
  from phones to laptops, the bath keeps its shape and nothing runs off the side. At 320 by 800 the
  score is partly cut off, as in the last review's second bug.

I didn't try a real phone, another browser, a screen reader or the sounds.
