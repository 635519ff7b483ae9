# Reviews

## 2027-01-09, after Undo (fba10c5)

**Tried,** in the tests' Chromium with a software GPU: 80 random presses in a cold dish by mouse and finger, with changes of tool and size, many of them undone; Undo in a warm dish, twice over, by a second finger, from each kind of control, with the help open and after a lost GPU; a drag off the canvas; a canceled touch; R during a drag and during a run, and then Before and After; all six specimens; eleven shapes of window; and 80 random steps. Outside the browser, I ran the longest recipe at 300 K and at 2,400 K, and recounted its figures. Nothing panicked, no atom was lost, and the recounts agreed. No real GPU, touch screen or Mac was tried.

### Bugs
Each starts on a fresh Scratches, in a cold dish, at 1188 by 760. Figures are Bonds, Holes, Pieces. All four are small.

1. **Space cuts away from the ring, once the view has shifted.**
   - Input: choose Punch, focus the dish, and press → nine times. Resize the window to 1000 by 640. The ring is drawn at about x = 79 in row 44. Press Space.
   - Right: a hole inside the ring. README.md says "The arrows move the ring, and holding Space works the tool there".
   - Seen: the ring jumps, and the hole is at about x = 98 in row 59, some 22 atoms away. Nothing inside the old ring is cut. The wheel does it too: with the mouse resting at x = 64 in row 40, the same arrows and then 300 pixels of zooming in put the hole about 4 atoms left of the ring.
2. **Clicking Undo while Space is held can take back the wrong press.**
   - Input: Punch at x = 72 in row 42, which gives 13,533, 4, 2. Point at the empty space at x = 64 in row 6, hold Space, and click Undo with the mouse.
   - Right: the hole stays, as it does with Ctrl+Z or a tap on Undo. README.md says that if a press under way "hasn't moved an atom yet, Undo takes back just that press, and the one before it is still there to undo".
   - Seen: the hole is filled (13,569, 3, 2) and Undo is grayed out. There's no redo.
3. **Undo doesn't end a press just after R, or just after a key has changed its tool from Warm.**
   - Input: Carve along row 20 from x = 20 to 50. With the mouse still down, press R and then Ctrl+Z. Drag on to x = 90, and let go.
   - Right: the fresh 13,569, 3, 2. The ticket and README.md say that during a press, Undo ends it.
   - Seen: Undo is grayed out after R, though the press is still live, and the rest of the drag carves (13,490, 2, 2).
   - Likewise, make the punch of bug 2, hold Warm at x = 64 in row 6, press 4 for Carve and then Ctrl+Z, and drag down to row 30. Undo fills the earlier hole, and the drag still carves (13,548, 2, 2).
4. **Undo is lit but ignores some taps by a second finger.**
   - Input: make the punch of bug 2, and rest a finger at x = 64 in row 6. Tap Undo twice with another finger.
   - Right: the first tap ends the resting finger's press, and the second fills the hole. README.md says that the earlier press "is still there to undo", and that "a second finger can tap Undo".
   - Seen: the hole stays (13,533, 4, 2), with Undo still lit.
   - Likewise, Carve by finger along row 22 from x = 40 to 70, put a second finger on Undo, and lift the dish's finger first. The cut stays until Undo is tapped again.

### For the owner to decide
README.md names each of these, and each could cost someone their work.

- **Undo can spoil a crystal that has healed.** It pulls the press's atoms out from wherever they've hopped to. Build along row 12 from x = 40 to 90, run the oven at 1,000 K for ten seconds, let it cool, and Undo. The figures go from 13,833, 3, 7 to 13,585, 36, 4, and there's no redo. Should Undo leave atoms that have healed in, or gray out?
- **In a warm dish, Undo may take back almost nothing, and doesn't say so.** With the oven at 560 K, hold Pepper for 0.3 s at x = 80 in row 24, wait a second, and Undo. Of 31 chips, 3 leave the bed, and the step is used up. A line of Build that's undone the same way leaves two atoms hanging where it was.
- **Rule 6 doesn't hold for a press that only changes the bed.** Make the punch of bug 2, Build over the spare atoms along row 87 from x = 20 to 40, and Undo. The spare atoms go from 664 to 596 and then to 577, and the hole is filled too. The ticket asks both that a press and Undo restore the dish exactly, and that a press that moved no atom doesn't use the step up. Here it can't have both, and the second won. Which should?

## 2027-01-09, a second look (462775a)

**Tried,** mostly on the built site in plain Chromium, on the real clock, with a software GPU that drew only for pictures: 29 sizes of window with a mouse and 25 with a simulated touch screen; pinches on both sides of the quarter second, three fingers, and turning the screen during a drag; a pen, and the right button with the left; keys with Caps Lock, on a Russian layout and under the help; leaving the page and coming Back; the tour; Quench and Slow cool to their ends, and 59 runs in a row; the oven on Gaps, Wires and Grains; and three minutes at 2,400 K, in which the page's memory didn't grow. Nothing panicked, and Atoms always read 4,800. The bugs above weren't tried again, since the code hasn't changed. No real GPU, phone or Mac was tried.

### Bugs
Figures are Bonds, Holes, Pieces. The first two show only with a touch screen, where the buttons and text are larger. In a test, that's `tab.add_touch_screen()`.

1. **On a phone on its side, the tools and Undo are out of sight, and swiping for them cuts the crystal.**
   - Input: with a touch screen at 390 by 844, take a fresh, cold Scratches and choose Carve. Turn it to 844 by 390. To scroll to the tools, swipe up 150 pixels from x = 80 in row 70.
   - Right: the tools and Undo show, as they do at this size without a touch screen, or else there's room to scroll to them. The ticket says that the button "should fit on a phone".
   - Seen: only the top 8 pixels of the tools show, with no names, and Undo is 42 pixels below the window. The swipe scrolls nothing and cuts the slab in two (13,569, 3, 2 becomes 13,529, 2, 4). Swipes from the header, the dark space beside the dish and the readings don't bring the tools up either. Only one from the bottom 10 pixels or so does, or from the outermost few pixels at each side of the dish's column. The tools are as far out of sight at 800 by 360, 812 by 375 and 852 by 393.
2. **On a small upright phone, Undo isn't in sight with the dish.**
   - Input: open the page with a touch screen at 320 by 568.
   - Right: Undo is in the window. The ticket asks that it fit on a phone, and README.md says that it's "in sight with the dish" in four shapes of window, of which this is one.
   - Seen: its top is at 613, which is 45 pixels below the window. At 375 by 553 it's 9 below. The page does scroll to it, so this is small.
3. **"Bonds over the last minute" covers two minutes at 30 frames a second.**
   - Input: with `tab.set_frame_rate(30)`, take a fresh, cold Scratches, Punch at x = 72 in row 42, and wait 110 seconds.
   - Right: the chart's high is 13,533, since Bonds has been that for well over a minute. At 60 frames a second, it is by 65 seconds.
   - Seen: the high is still 13,569, and has dropped by 125 seconds. This is small too.

### For the owner to decide
README.md names each of these, and each could cost someone their work.

- **One stray key or click discards the crystal, and Undo can't bring it back.** Carve along row 20 from x = 30 to 70, and press R, or click the Scratches button that's already lit. The carving is gone, and Undo is grayed out. R needs no Ctrl, and lies just under 4 and 5, the keys for Carve and Pepper. Before and After likewise discard any carving since the last run. Should these ask first, or be undoable?
- **Runs that did nothing push out rows that matter.** Carve, run Quench, pause, and press Run and Stop six times. All six rows say "Stopped at 0 ticks", and the only copy of the carved crystal has gone with row 1. Should a run of no ticks add a row?
- **A pinch with one finger just off the dish cuts.** At 390 by 800 with Carve, land one finger at x = 72 in row 42 and another 25 pixels above the canvas, and spread them. The figures go to 13,531, 2, 2. Undo is on offer, but the press before it can no longer be undone. Should a second finger anywhere on the page count?
