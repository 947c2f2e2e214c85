# Reviews

## 2027-01-08, at 61c7eeb

No wrong value, winding number or jump was found. There are three bugs, all in the controls, and none loses work that Undo can't bring back.

### What was tried

All of it was on the built page in Chromium, with a mouse, the keyboard and emulated touch.

- 1,335 generated scenes of up to 16 marks, many of them stacked, 0.001 apart or at the edge. Half were on the real line, and on the other 664 a pole was then circled and the circle undone. The residues, the closed path's windings, the value, when it's withheld and the sum of a circle's jumps all matched a separate model in exact fractions. Sampling agreed on 1,515 of the 1,518 values, and the verdict blamed rounding for the other three.
- Odd typed numbers, damaged links, a link that arrives during typing, reload, undo across experiments, keys while the help is open, a drag that ends off the plane, and a log of over 100 entries.
- Freehand keyholes, indented semicircles and up to 20 laps, and clicks all along six experiments' paths.
- The largest scenes, with 16 marks and 40 handles. An arrow key takes 0.1 to 0.2 s there.

### Bugs, worst first

1. **With nothing selected, O still replaces the path, and Delete still removes a pole.**
   - Input: open "Make it jump", Tab to pole B, and press Escape. Nothing is marked on the plane now, and the bar under it has no pole and no Circle it. Press O. Or press Delete or Backspace in its place.
   - Right answer: nothing changes, and the value stays (2 + 4i)π/5. The help says that Escape deselects, and the ticket says that with "nothing selected, there's no button and O does nothing". That's what O does if B was selected by a click.
   - What it did: O circled B, logged two jumps and gave (8 − 4i)π/5. Delete and Backspace each removed B and gave −2πi.
2. **A click or a tap can't select a pole that's cancelled by a zero added after it, so it can't be circled that way.**
   - Input: open "Cancel a pole", drop zero 1 on A as its text says, and click or tap that place. Or play the ticket's case 6 without the Tab key, from `#p.0.0.0.1_p.1.800.0.1_z.0.800.0.1_s.3000.0_s.0.2500_s.-3000.0_jump`.
   - Right answer: there's some way to select the pole and press Circle it. README.md and the ticket both say "A fully cancelled pole can be circled too", and a phone has no Tab key.
   - What it did: every click or tap, however often repeated, selected zero 1, so there was no Circle it. A pointer has to take the two apart first. Dragging the pole onto the zero leaves it selected, but only until something else is.
3. **On a phone, Next runs off the screen.**
   - Input: open the page on a touch screen that's 390 pixels wide or less. In a test, call `add_touch_screen()` and `resize(360, 800)` before `visit("/")`.
   - Right answer: the page fits, as it does at 390 with a mouse.
   - What it did: the page is 394 pixels wide. Next loses 4 of its 84 pixels at 390, 34 at 360 and 74 at 320.

### For the owner to decide

README.md names each of these gaps, so they aren't counted as bugs.

- **Circle it gives no value for two poles that are 0.15 or 0.2 apart,** and a drag can leave them there. With A at 0 and B at 0.2, circling A replaces the path, and the page then says that the path is too close to A. At 0.21 there's a value. Should it refuse and keep the path, as it does at the edge?
- **Circle it refuses a pole at 3.8, but circles one at 2.8i,** though both are 0.1 from the edge. It also refuses a fully cancelled pole at 3.85, which the path needn't keep clear of.
- **A plain click on the path can bend it by more than "a little".** It adds a handle, which moves the curve by up to about 0.25 in "Pochhammer's tangle", and 0.6 on a path of three handles. In `#p.0.1300.-2900.1_s.-3000.0_s.3000.200_s.2800.800_jump`, a click on the path at −2.93 − 1.15i takes the value from 0 to 2πi. The jump is logged.
- **Smoothing can pull a drawn keyhole too close to its pole.** With an inner radius of 0.2 and an outer one of 2 to 2.8, all ten strokes had the value withheld. From 0.3 up, all had a value.
