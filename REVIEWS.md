# Reviews

## 2027-01-08, of fde762d

Two bugs. Both were seen in the release build, in Chromium.

### Bugs, worst first

**1. Of two links that open together, one puzzle is lost, and its tab shows free play.**

- **Input:** with nothing saved, middle-click two different puzzle links on another page, a second
  apart, while the game's script takes two seconds to download. On a fast connection, load the two
  links in two tabs at once. I used TICKET.md's "Mind the gap" under two names.
- **Right answer:** each tab shows its own puzzle, and Puzzles lists both. README.md says that "a link
  that has been sent always opens the puzzle that it did", and that no puzzle is dropped for a new
  one. It warns that two saves at once may lose a move, but here nobody has made one.
- **What it did:** one tab shows its puzzle, and the other shows Free play, with no notice. Puzzles
  lists only one. The code has gone from the address too, so the player has to find the link again.
  That happened in 5 of 5 tries with the slow download, and in 16 of 16 with the loads up to 0.1 s
  apart. Of five links at once, one or two were kept. On a fast connection, loads 0.2 s or more apart
  were all kept.

**2. On a shorter phone, the score isn't on the first screen.**

- **Input:** open level 8 or free play on a touch screen of 375 by 667, 390 by 664 or 360 by 640.
- **Right answer:** README.md says that "on a phone, either way up, the water, the tools and the score
  are all on the first screen". It only tests 390 by 800 and 844 by 390, but the rule names no size.
- **What it did:** the score lies from 688 to 748 pixels down, wholly off the screen, and Start over
  is cut off. So a win, and Make a puzzle, can't be seen without scrolling. In levels 3 and 6 the
  score is partly cut off. On its side at 568 by 320, the bath stands on end and runs off the screen,
  and no level shows its score.

### Gaps for the owner to decide

README.md names the first five. I tried the first four, and each happens as it says.

- **Two windows that move at once lose a move, with no notice.** With one in level 1 and one in level
  4, four pieces were placed in each at the same moments. They kept three and one.
- **A best from before Beat that may not be sendable.** In the earlier game, win "Mind the gap" with 3
  pieces and add a fourth. Today's game offers Beat that, and then asks for the 3 to be built again.
- **A tab that still runs an earlier game erases newer data, with no notice.** One change of level is
  enough. A tab from before Beat that drops the best's harbor, with the result above. One from before
  puzzles empties the list, though a puzzle's link brought back its harbor and best.
- **A tab whose save failed stays unsaved once another tab has saved,** even when there's room again.
  It says that it couldn't save. A reload then lost its puzzle, harbor and best.
- **A link holds its answer,** so Beat that gives the sender's best harbor to a friend who decodes it.
- On an upright phone, "You have 30 puzzles. Remove one…" covers the Puzzles button, until the notice
  is closed or its 15 seconds are up.

### Tried, and found right

- The cards for 150 random harbors, under all three rhythms, against a separate model of the waves,
  channels, berths and surfers. Some were nearly full, and some were walled off. All agreed.
- 21 odd names through the maker to another browser, with emoji, invisible characters and half a
  surrogate pair among them. Broken links, and the game in a subfolder or with a query.
- Beat that twice, by mouse and by touch, after Start over and a reload, with 30 puzzles, with full
  storage, and from a save that the earlier game wrote. Lift out's look at the ticket's three sizes.
- The same link twice, Back and Forward after a link, a 31st puzzle, Remove, Undo's key behind a
  dialog, and a drag that ends off the canvas.

I didn't try a real phone, another browser, a screen reader or the sounds.
