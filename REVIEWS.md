# Reviews

## 2027-01-09, at 377e7a6

Times are the world's, and places are on the 160 by 100 map. Each case starts from the page as it first opens, with nothing kept.

**Tried on the page, in Chromium:** a sea wall, with and without a reload; 13 sizes of window with a spent eel's card out and the delta full, and 9 with stakes too; a drag that's let go over the bar; keys in the middle of a stroke and while "Start over?" is asked; Ctrl+C; and 300 random steps.

**Tried on the simulation:** 16 runs of 120 random strokes, lamps, sluices and undos, with the work written out and read back after each; 24 layouts of dams; 32 layouts that were both kept and undone, and left for over 20 minutes; and dams at 17 angles over three of the sluices. Nothing panicked, no work was lost, and no eel was on earth. I found no wrong count, and no fault in Count afresh. Nothing was run on a real GPU.

### Bugs

**1. Eels keep entering behind a bank that shuts out the sea.**

- **Input.** With Fill, make one drag along the coastal shallows, through (22, 0), (19, 28), (29, 58), (48, 79) and (86, 99). Reload, so that no stakes are left. The bank is unbroken, and the sea can't be smelled at any of the five mouths. Wait six minutes.
- **Right answer.** No more eels get to the landward side. Eels come from the sea, README.md says that those shallows can be filled, and the ticket for Fill says that a dam "stops water, smell and eels".
- **What it did.** With each flood, new eels appeared behind the bank, and lay there in heaps. Entered went from 515 to 1,000 at 3:00, and to 1,595 at 6:00, with 1,584 resting. Without the reload it's the same: by 6:00 the panel says "The delta is full", and at 7:30 all 1,600 are resting, nearly all of them shut in.

**2. On a phone on its side, an eel's card covers the panel of counts.** This one is minor.

- **Input.** Shut North and South, and pause at 6:05, when the delta is full. Fill from (100, 12) to (96, 30), so that stakes stand. With Look, tap the spent eel at (126, 31). Make the window 844 by 390.
- **Right answer.** No panel covers another. README.md says so of eight sizes of window, and this is one of them.
- **What it did.** The card covers the top 44 pixels of the panel, so that its "Light" is printed over the tide's state and the notice about stakes. Two more of the eight overlap: 667 by 375 by 20 pixels, and 881 by 500 by 6. With no stakes, 844 by 390 still overlaps by 6. The ticket's two sizes, 390 by 760 and 960 by 600, are clear.

### For the owner to decide

README.md names the first three as limits, and the last ticket kept the first two.

- **A dam aslant an open sluice looks whole, but leaks.** Shut North, fill from (115, 31) to (105, 57) across South, and reload. The sea can still be smelled at Upper River, and 21 eels reach it in 12 minutes. None does with a dam from (108, 38) to (112, 50). The page gives no warning.
- **Undoing everything can leave stakes for good.** Open Mere, dig from (120, 67) to (120, 55), and undo both at minute 6. Half an hour later six cells are still staked, so the ground isn't as it opened. Undo has shut Mere on the eels in them, and the panel doesn't say that opening it is what's needed.
- **A spent eel can stay buried though it has a way out.** Dig from (50, 19) to (47, 0) and from (83, 77) to (61, 84), and fill from (88, 69) to (86, 33). At minute 30, one that's over 20 minutes old still lies at (97, 56). It was the only such eel in the 32 layouts.
- **Pause, Follow and Hurry don't end a step for Undo,** though README.md says that doing anything but counting afresh in the middle of a stroke does. A drag of Dig with P, F and H pressed halfway was one step. The program's way seems the better one.

## 2027-01-09, a second review, at 7d4f3b0

The code is as it was, so the two bugs above still stand. Times, places and the start of each case are as above.

**Tried on the page:** 17 sizes of window with a touch screen and without; a dam over a sluice, left for nine minutes; a pinch while following an eel; the keys after a press on a button; 1,002 steps, of which exactly 1,000 could be undone; two tabs; storage that fills and then has room; leaving the page and coming back; and losing the GPU while "Start over?" is asked. The sizes, the dam and the keys were in Chromium.

**Tried on the simulation:** 100 layouts for 40 minutes each, among them great lakes and the whole map dug out; dams over two sluices at seven moments; a lamp from each of 1,147 places on the banks; and 600 of Start over's seeds, in none of which an eel had arrived by 0:00. Nothing panicked, and I found no wrong count. Nothing was run on a real GPU or a real phone.

### Bugs

**1. A dam over an open sluice walls eels up inside itself.**

- **Input.** At 0:20, fill from (108, 38) to (112, 50), along South sluice. Wait nine minutes, and follow an eel at (111, 43).
- **Right answer.** The eels under the stroke get out. All 33 could smell the sea, and README.md says that ground waits for an eel, and "so does a way off for it". The ticket for Fill has that way lead "off the marked ground", "toward the sea if it can smell it". It allows for an eel that ends up behind a dam, but these end up within one. The same dam just downstream, from (101, 42) to (106, 53), held no eel at any of the seven moments.
- **What it did.** 21 eels were sealed in a slit of water between the piers, with earth on both sides. Five were there already, and got no stakes and no way off. The other 16 swam in from the stakes, and couldn't get back. At 9:20 the stakes are gone, South's button says "Open", and eel 456's card says "Spent, and buried. It can't smell the sea." All 21 are still there at 22:20, after South has been shut and opened again. It happened at all seven moments at South, and at six at North, to between 1 and 21 eels.

**2. On a touch screen, the bar covers the other panels and their buttons.**

- **Input.** Open the page with a touch screen, as by `tab.add_touch_screen()`, in a window 896 by 414, which is a phone on its side. Tap Follow an eel, and then the card's cross. Or just open it at 701 by 600.
- **Right answer.** Every button is in view, and no panel covers another. README.md says so of eight sizes of window, and with a mouse it's so in each window below.
- **What it did.** At 896 by 414 the bar lies over the card's cross, and a tap there hits the bar. At 701 by 600 it covers Entered and 48 of Count afresh's 79 pixels, and Look and Dig lie on top of that button. Five of README.md's eight sizes fail, with stakes up and the card of an eel that isn't spent:

  | Window | What overlaps | By, in pixels |
  |-|-|-|
  | 701 by 600 | the bar and the counts | 65 |
  | 881 by 600 | the bar and the counts | 32 |
  | 320 by 640 | the bar and the counts | 8 |
  | 881 by 500 | the bar and the card, with all of its cross | 64 |
  | 844 by 390 | the card and the counts | 6 |

  So do the common phones 360 by 740, 375 by 667, 915 by 412 and 932 by 430. The ticket's two sizes, 390 by 760 and 960 by 600, are clear.

### For the owner to decide

- **A forgotten tab can wipe out the work of another.** Open two tabs, and dig from (115, 42) to (138, 47) in the first. In the second, open Mere, undo that, and close the tab. Reload the first, and the cut is gone, with no warning and no Undo. README.md does say that the last tab changed is the one kept.
- **A pinch can drop the eel that's being followed.** Follow one, pinch to zoom, and lift one finger. If the other slides by one pixel before it lifts, the card and the trail go. The pinch itself keeps them.
- **After a click on a sluice, the keys don't do what the bar says.** Take Lamp, aim with an arrow, and click Mere's button. The ring still shows and the bar still says to aim and press Enter, but the arrows do nothing, and Enter shuts Mere again.
- **One cut can leave spent eels buried in running water,** under README.md's limit on reaches where nothing tells them to rise. Dig from (92, 35) to (58, 47). At minute 120, one that has a way out has lain at (80, 40) for 85 minutes. Only one of the 100 layouts had any that were over 20 minutes old at minute 40, and it had four.
