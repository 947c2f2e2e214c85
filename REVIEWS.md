# Reviews

## 2027-01-08, at 61c7eeb

No wrong value, winding number or jump was found. There are three bugs, all in the controls, and none loses work that Undo can't bring back.

### What was tried

All of it was on the built page in Chromium, with a mouse, the keyboard and emulated touch.

- 1,335 generated scenes of up to 16 marks, many of them stacked, 0.001 apart or at the edge. Half were on the real line, and on the other 664 a pole was then circled and the circle undone. The residues, the closed path's windings, the value, when it's withheld and the sum of a circle's jumps all matched a separate model in exact fractions. Sampling agreed on 1,515 of the 1,518 values, and the verdict blamed rounding for the other three.
- Odd typed numbers, damaged links, a link that arrives during typing, reload, undo across experiments, keys while the help is open, a drag that ends off the plane, and a log of over 100 entries.
- Freehand keyholes, indented semicircles and up to 20 laps, and clicks all along six experiments' paths.
- The largest scenes, with 16 marks and 40 handles. An arrow key takes 0.1 to 0.2 s there.

### Bugs, worst first

1. **With nothing selected, O still replaces the path, and Delete still removes a pole.**
   - Input: open "Make it jump", Tab to pole B, and press Escape. Nothing is marked on the plane now, and the bar under it has no pole and no Circle it. Press O. Or press Delete or Backspace in its place.
   - Right answer: nothing changes, and the value stays (2 + 4i)π/5. The help says that Escape deselects, and the ticket says that with "nothing selected, there's no button and O does nothing". That's what O does if B was selected by a click.
   - What it did: O circled B, logged two jumps and gave (8 − 4i)π/5. Delete and Backspace each removed B and gave −2πi.
2. **A click or a tap can't select a pole that's cancelled by a zero added after it, so it can't be circled that way.**
   - Input: open "Cancel a pole", drop zero 1 on A as its text says, and click or tap that place. Or play the ticket's case 6 without the Tab key, from `#p.0.0.0.1_p.1.800.0.1_z.0.800.0.1_s.3000.0_s.0.2500_s.-3000.0_jump`.
   - Right answer: there's some way to select the pole and press Circle it. README.md and the ticket both say "A fully cancelled pole can be circled too", and a phone has no Tab key.
   - What it did: every click or tap, however often repeated, selected zero 1, so there was no Circle it. A pointer has to take the two apart first. Dragging the pole onto the zero leaves it selected, but only until something else is.
3. **On a phone, Next runs off the screen.**
   - Input: open the page on a touch screen that's 390 pixels wide or less. In a test, call `add_touch_screen()` and `resize(360, 800)` before `visit("/")`.
   - Right answer: the page fits, as it does at 390 with a mouse.
   - What it did: the page is 394 pixels wide. Next loses 4 of its 84 pixels at 390, 34 at 360 and 74 at 320.

### For the owner to decide

README.md names each of these gaps, so they aren't counted as bugs.

- **Circle it gives no value for two poles that are 0.15 or 0.2 apart,** and a drag can leave them there. With A at 0 and B at 0.2, circling A replaces the path, and the page then says that the path is too close to A. At 0.21 there's a value. Should it refuse and keep the path, as it does at the edge?
- **Circle it refuses a pole at 3.8, but circles one at 2.8i,** though both are 0.1 from the edge. It also refuses a fully cancelled pole at 3.85, which the path needn't keep clear of.
- **A plain click on the path can bend it by more than "a little".** It adds a handle, which moves the curve by up to about 0.25 in "Pochhammer's tangle", and 0.6 on a path of three handles. In `#p.0.1300.-2900.1_s.-3000.0_s.3000.200_s.2800.800_jump`, a click on the path at −2.93 − 1.15i takes the value from 0 to 2πi. The jump is logged.
- **Smoothing can pull a drawn keyhole too close to its pole.** With an inner radius of 0.2 and an outer one of 2 to 2.8, all ten strokes had the value withheld. From 0.3 up, all had a value.

## 2027-01-08, at f0df0c5

This second review looked where the first didn't. The code is the same, so the first one's findings still stand. Again no wrong value, winding number or jump was found. There are two more bugs, and the second is small.

### What was tried

All of it was on the released page in Chromium, with a mouse, the keyboard and emulated touch.

- 45 random sessions, of 3,150 steps in all, on both kinds of path. They added, stacked, typed, dragged and removed marks, and changed orders and choices, among undo and redo. At each step the page's text was read back: the formula, the value, the PV mark, and the table's names, residues and shares. So were the chart and the ends of the two routes. All matched a separate model in exact fractions. The 637 log entries added up to each change in value, left out no pole that was due, and said nothing twice.
- Walks that were reversed halfway, and the colors after 1,000 quick moves.
- Typing a place and then pressing Escape, Ctrl+Z or a button. Keys with the focus on the picker, the switch, a checkbox or the table.
- Strokes that are left open, overshoot or leave the board, and 49 drawn semicircles around Feynman's poles.
- Phones on their side, tablets, and short or narrow windows.

### Bugs, worst first

1. **On a phone that's on its side, the page gets stuck on the plane, and trying to scroll changes the value.**
   - Input: open the page on a touch screen of 844 × 390. Flick the text above the plane upward, to look for the value. A flick of 120 pixels in 0.16 s scrolls the page by 217. Then swipe again, anywhere.
   - Right answer: the student can scroll on to the value and back to the buttons. README.md also says that "the whole board is always in view".
   - What it did: the plane is 824 × 618, so it filled the screen, and at most 63% of it was ever in view. The next swipe didn't scroll. It slid the path off pole A, and the value went from (2 + 4i)π/5 to 0, with both the value and Undo out of sight. Swipes up and down in the 10-pixel margins didn't scroll either. Only a much harder first flick carried past the plane.
2. **Undo can't bring back an earlier scene after 1,000 steps, and every arrow key is a step.**
   - Input: change "Make it jump" and press Next. Select A, and move it left and right with 1,002 presses of the arrows, which is about 35 s of holding them down. Then undo as far as it goes.
   - Right answer: the changed "Make it jump" comes back. README.md says of Next that "Undo brings back the earlier scene, until a reload", and gives no limit.
   - What it did: Undo stopped in "A real integral", with A at 0.1 + i. The earlier scene was gone, with no warning.

### For the owner to decide

An owner could have wanted each of these, so they aren't counted as bugs. README.md names the first two.

- **When a pole is moved across the path, its jump can look nothing like its residue.** In "Make it jump", type −1 for B's Re. The log says "Pole B: winding 0 → +1. Jumped by (3 − 9i)π/5", while the table says that B adds (−1 − i)π. The entry doesn't mention the drift. Dragging B to −0.5 + 0.5i logged 4.549 − 5.293i slowly and 4.313 − 5.889i quickly, and undoing either logged (−14 + 32i)π/15, which is about −2.9 + 6.7i.
- **Smoothing can spoil a drawn Feynman contour.** In "The Feynman propagator", draw along the axis from −2.2 to 2.2, and back by a semicircle below. The stroke keeps 0.25 from both poles, but the value is withheld. That happened to 9 of the 10 such strokes with a radius of 1.9 to 2.3, and to none from 2.4 to 2.8.
- **A stroke that's left open is closed by a wide curve, which can take in other poles.** In "A real integral", draw just the upper semicircle from 2.5 to −2.5 and let go. It becomes a whole circle around A and B, and gives 0. A straight line back would give π. The page says only "It closes when you let go".
- **A tap that slips by 4 pixels moves the pole.** On a touch screen 400 pixels wide, such a tap on B in "Make it jump" moves it to 1.1 + i. The value becomes (200 + 420i)π/541, and nothing is logged. A tap is how a phone gets to Circle it. A real phone may filter out some of the slip.
- **In a window under 980 pixels wide, the value can be out of sight during a drag.** At 960 × 900, which is half of a common screen, it's about 100 pixels below the window until the page is scrolled.
- **While the experiment picker has the focus, the letter keys do nothing.** So after choosing an experiment there, R doesn't reverse the path until something else is clicked.
