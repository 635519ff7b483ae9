# Reviews

## 2027-01-09, after Undo (fba10c5)

**Tried,** in the tests' Chromium with a software GPU: 80 random presses in a cold dish by mouse and finger, with changes of tool and size, many of them undone; Undo in a warm dish, twice over, by a second finger, from each kind of control, with the help open and after a lost GPU; a drag off the canvas; a canceled touch; R during a drag and during a run, and then Before and After; all six specimens; eleven shapes of window; and 80 random steps. Outside the browser, I ran the longest recipe at 300 K and at 2,400 K, and recounted its figures. Nothing panicked, no atom was lost, and the recounts agreed. No real GPU, touch screen or Mac was tried.

### Bugs
Each starts on a fresh Scratches, in a cold dish, at 1188 by 760. Figures are Bonds, Holes, Pieces. All four are small.

1. **Space cuts away from the ring, once the view has shifted.**
   - Input: choose Punch, focus the dish, and press → nine times. Resize the window to 1000 by 640. The ring is drawn at about x = 79 in row 44. Press Space.
   - Right: a hole inside the ring. README.md says "The arrows move the ring, and holding Space works the tool there".
   - Seen: the ring jumps, and the hole is at about x = 98 in row 59, some 22 atoms away. Nothing inside the old ring is cut. The wheel does it too: with the mouse resting at x = 64 in row 40, the same arrows and then 300 pixels of zooming in put the hole about 4 atoms left of the ring.
2. **Clicking Undo while Space is held can take back the wrong press.**
   - Input: Punch at x = 72 in row 42, which gives 13,533, 4, 2. Point at the empty space at x = 64 in row 6, hold Space, and click Undo with the mouse.
   - Right: the hole stays, as it does with Ctrl+Z or a tap on Undo. README.md says that if a press under way "hasn't moved an atom yet, Undo takes back just that press, and the one before it is still there to undo".
   - Seen: the hole is filled (13,569, 3, 2) and Undo is grayed out. There's no redo.
3. **Undo doesn't end a press just after R, or just after a key has changed its tool from Warm.**
   - Input: Carve along row 20 from x = 20 to 50. With the mouse still down, press R and then Ctrl+Z. Drag on to x = 90, and let go.
   - Right: the fresh 13,569, 3, 2. The ticket and README.md say that during a press, Undo ends it.
   - Seen: Undo is grayed out after R, though the press is still live, and the rest of the drag carves (13,490, 2, 2).
   - Likewise, make the punch of bug 2, hold Warm at x = 64 in row 6, press 4 for Carve and then Ctrl+Z, and drag down to row 30. Undo fills the earlier hole, and the drag still carves (13,548, 2, 2).
4. **Undo is lit but ignores some taps by a second finger.**
   - Input: make the punch of bug 2, and rest a finger at x = 64 in row 6. Tap Undo twice with another finger.
   - Right: the first tap ends the resting finger's press, and the second fills the hole. README.md says that the earlier press "is still there to undo", and that "a second finger can tap Undo".
   - Seen: the hole stays (13,533, 4, 2), with Undo still lit.
   - Likewise, Carve by finger along row 22 from x = 40 to 70, put a second finger on Undo, and lift the dish's finger first. The cut stays until Undo is tapped again.

### For the owner to decide
README.md names each of these, and each could cost someone their work.

- **Undo can spoil a crystal that has healed.** It pulls the press's atoms out from wherever they've hopped to. Build along row 12 from x = 40 to 90, run the oven at 1,000 K for ten seconds, let it cool, and Undo. The figures go from 13,833, 3, 7 to 13,585, 36, 4, and there's no redo. Should Undo leave atoms that have healed in, or gray out?
- **In a warm dish, Undo may take back almost nothing, and doesn't say so.** With the oven at 560 K, hold Pepper for 0.3 s at x = 80 in row 24, wait a second, and Undo. Of 31 chips, 3 leave the bed, and the step is used up. A line of Build that's undone the same way leaves two atoms hanging where it was.
- **Rule 6 doesn't hold for a press that only changes the bed.** Make the punch of bug 2, Build over the spare atoms along row 87 from x = 20 to 40, and Undo. The spare atoms go from 664 to 596 and then to 577, and the hole is filled too. The ticket asks both that a press and Undo restore the dish exactly, and that a press that moved no atom doesn't use the step up. Here it can't have both, and the second won. Which should?
