# Reviews

## 2027-01-09, at 377e7a6

Times are the world's, and places are on the 160 by 100 map. Each case starts from the page as it first opens, with nothing kept.

**Tried on the page, in Chromium:** a sea wall, with and without a reload; 13 sizes of window with a spent eel's card out and the delta full, and 9 with stakes too; a drag that's let go over the bar; keys in the middle of a stroke and while "Start over?" is asked; Ctrl+C; and 300 random steps.

**Tried on the simulation:** 16 runs of 120 random strokes, lamps, sluices and undos, with the work written out and read back after each; 24 layouts of dams; 32 layouts that were both kept and undone, and left for over 20 minutes; and dams at 17 angles over three of the sluices. Nothing panicked, no work was lost, and no eel was on earth. I found no wrong count, and no fault in Count afresh. Nothing was run on a real GPU.

### Bugs

**1. Eels keep entering behind a bank that shuts out the sea.**

- **Input.** With Fill, make one drag along the coastal shallows, through (22, 0), (19, 28), (29, 58), (48, 79) and (86, 99). Reload, so that no stakes are left. The bank is unbroken, and the sea can't be smelled at any of the five mouths. Wait six minutes.
- **Right answer.** No more eels get to the landward side. Eels come from the sea, README.md says that those shallows can be filled, and the ticket for Fill says that a dam "stops water, smell and eels".
- **What it did.** With each flood, new eels appeared behind the bank, and lay there in heaps. Entered went from 515 to 1,000 at 3:00, and to 1,595 at 6:00, with 1,584 resting. Without the reload it's the same: by 6:00 the panel says "The delta is full", and at 7:30 all 1,600 are resting, nearly all of them shut in.

**2. On a phone on its side, an eel's card covers the panel of counts.** This one is minor.

- **Input.** Shut North and South, and pause at 6:05, when the delta is full. Fill from (100, 12) to (96, 30), so that stakes stand. With Look, tap the spent eel at (126, 31). Make the window 844 by 390.
- **Right answer.** No panel covers another. README.md says so of eight sizes of window, and this is one of them.
- **What it did.** The card covers the top 44 pixels of the panel, so that its "Light" is printed over the tide's state and the notice about stakes. Two more of the eight overlap: 667 by 375 by 20 pixels, and 881 by 500 by 6. With no stakes, 844 by 390 still overlaps by 6. The ticket's two sizes, 390 by 760 and 960 by 600, are clear.

### For the owner to decide

README.md names the first three as limits, and the last ticket kept the first two.

- **A dam aslant an open sluice looks whole, but leaks.** Shut North, fill from (115, 31) to (105, 57) across South, and reload. The sea can still be smelled at Upper River, and 21 eels reach it in 12 minutes. None does with a dam from (108, 38) to (112, 50). The page gives no warning.
- **Undoing everything can leave stakes for good.** Open Mere, dig from (120, 67) to (120, 55), and undo both at minute 6. Half an hour later six cells are still staked, so the ground isn't as it opened. Undo has shut Mere on the eels in them, and the panel doesn't say that opening it is what's needed.
- **A spent eel can stay buried though it has a way out.** Dig from (50, 19) to (47, 0) and from (83, 77) to (61, 84), and fill from (88, 69) to (86, 33). At minute 30, one that's over 20 minutes old still lies at (97, 56). It was the only such eel in the 32 layouts.
- **Pause, Follow and Hurry don't end a step for Undo,** though README.md says that doing anything but counting afresh in the middle of a stroke does. A drag of Dig with P, F and H pressed halfway was one step. The program's way seems the better one.
