# Reviews

## 2027-01-09, at cfe1689

Two small bugs, both in what the page shows. I found no break of the spec's three rules, no panic and no lost score.

### What I tried

All of it was on the released site, in Chromium.

- A driver that reads only the drawn arrows played 36 runs through level 10, some on a clean floor and some on a crowded one. In 10,425 statements, no live box left, nothing linked to garbage, there were never over six weak arrows, and each of the 316 hits came on time and took the arrow that the README says. In 44 runs, the gauge always matched the floor and added up to 32.
- Ten more runs went on to an ending, on levels 2 to 40. Every mark's lights and every crash's chain were right.
- Double clicks, Tab and then M or P, each way out of a pause, a mouse let go outside the window or in a pause, a finger held on a box as it's swept, and reduced motion.
- Eight damaged or odd saved scores, and blocked storage.
- Eight touch screens through level 11 and to an ending, and the listing in eight windows.

### Bugs

1. **A cut can show no cross.**
   - *Input:* let the floor fill to 21 boxes or more, until an arrow passes over a box and the program cuts it. On level 5, with `file` in space 0x03, `dog` in 0x0b and `cat` in 0x13, the program ran `file.next = weak cat`, which stranded `cat`.
   - *Right:* a red cross shows. The README promises one "where an ordinary arrow was cleared or replaced, even by a weak one", and allows such an arrow only to hide part of a name.
   - *Seen:* no cross at all, since it's wholly under `dog`. A weakened arrow has no dotted trace either. The same happened with `stack.next = null` and `blob.next = file` in other runs.
   - *How often:* 3 of 2,655 crosses were wholly hidden, all on crowded floors. Five more were 70% or more hidden, two of them in runs that kept the floor clean.
2. **The listing cuts off names in a narrow desktop window.**
   - *Input:* play to level 8 in a window of 768 × 600, 720 × 540 or 683 × 657, which is about half of a laptop's screen.
   - *Right:* each line shows whole, as it does at 1,024 × 600 and even at 568 × 320. What's cut off is the name of the box that the line is about.
   - *Seen:* 16 of 281 lines ran past the edge, with no way to scroll to the rest. `threads.next = weak duck` lost 19 pixels, which is over half of `duck`.

### For the owner to decide

- **Should over half of the hits be skipped?** The ticket says that a hit takes the oldest weak arrow. The README passes over any to or from garbage, which keeps the spec's rule. So 408 of 724 tenth statements weren't hits, and one run had just 2 hits in six levels.
- **Should a hit put out an earlier cross?** If the arrow was weakened just before, its cross goes on fading while the arrow is solid again, so it looks cut. That cross was under 1.5 seconds old in 3 of the 316 hits.
- **Should a finger that's still held take the wheel back?** Steer with one finger, and brush the floor with a second. The sweeper rolls to a stop, and ignores the first finger until it's lifted and pressed again.
- **Should Escape pause while a tooltip shows?** With the mouse resting on Sound, one press leaves the run going, though the README says that Escape pauses.
- **May the notice of a failed save cover the warning?** With storage blocked, pressing Sound brings up "Your changes couldn't be saved on this device". It was still there 20 seconds later, over most of "Running out of memory!".

## 2027-01-09, a second look, at 844e28b

Three more small bugs, in the layout, in touch and in high contrast. Again I found no break of the spec's three rules, no panic and no lost score. The code hasn't changed, so the two bugs above stand.

### What I tried

It was on the released site in Chromium, but for the last line. Touch and high contrast were Chromium's imitations.

- Scoring, against a driver that reads only the drawn arrows. Over 3,455 sweeps in ten runs, with 402 rings and 407 decoys, every award, multiplier and `//` line was right. It took the page's word for a drift.
- Whether the floor holds still during a run, in 20 window sizes, three of them with the browser's text enlarged.
- Whether arrows hide each other, on about 40,000 floors from 38 runs. Just one arrow was over half covered. The moving sweeper never covered a whole one for more than two frames.
- A second finger on the pause's and the report's buttons, turning the phone with a finger down, the right mouse button, selected text, a disabled button, Shift, and keys held from before a start.
- Leaving a run and coming back with Back, two tabs with a run in each, an hour of the demo on a quickened clock, and high contrast, dark and light.
- The README's figures for the traps, on 1,600 new seeds, 400 of them at 60 frames a second. Each batch of 100 met all of them.

### Bugs

1. **In some windows, the floor jumps back and forth while you drive.**
   - *Input:* in a window of 960 × 900, which is half of a 1,920 screen, start a run and hold Right. Or do so in 1,093 × 530, which is a 1,366 laptop at 125%, with a best score from 1,000 to 9,999.
   - *Right:* the floor holds still, since the player is steering between boxes and one touch ends the run.
   - *Seen:* it jumps each time the gauge goes between 9 and 10 used, first about two seconds in. At 960 it moves 15 pixels up or down. At 1,093 it goes between 692 and 757 pixels wide, and the top row moves by a whole box's height.
   - *How often:* 7, 11 and 15 times in the first four levels of three runs at 1,093, and 14 times in a run at 960. It takes a width in one of a few bands, each about 8 pixels wide, which depend on the score and the font. At 1,100 and 1,120, it jumped once, as the score reached 10,000.
2. **While the steering finger is down, a pause can't be ended by touch.**
   - *Input:* on a 390 × 844 touch screen, steer with one finger and keep it down. With another, tap Pause, and then Keep sweeping.
   - *Right:* the count begins, and then the first finger drives. The README says that "a pointer that's still held drives as soon as it ends", and Pause has just taken the same kind of tap.
   - *Seen:* nothing happens, and nothing says why. Start over and a tap outside the dialog are ignored too, and so is Sweep again after a crash. Keep sweeping works once the first finger is lifted.
3. **In high contrast, you can't see how many marks you have.**
   - *Input:* turn on forced colors, as Windows' contrast themes do, and start a run.
   - *Right:* two of Mark's three dots are filled. Nothing else on the screen gives that number.
   - *Seen:* all three are empty, and the button is the same, pixel for pixel, with one mark left as with none. The memory bar and the level's bar are missing too, though their figures show. In the dark theme, Sound's icon is black on near black while it's on. The first screen's three sample boxes are identical dashes, one of them beside "all boxes look like this".

### For the owner to decide

- **Should a key that's already down drive when a run starts?** Hold Right, and press Enter on Start sweeping. The sweeper stands still until Right is pressed again, though a held key does drive after a pause.
- **Should a mouse that's pressed during a pause drive after it?** Press and hold on the blurred floor, and then press P. The sweeper stands still after the count. A key that's pressed then does drive, and the README says the same of both.
- **Should P and M work with Shift held?** They do nothing, though they work with Caps Lock.
