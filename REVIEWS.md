# Reviews

## 2027-01-09, at cfe1689

Two small bugs, both in what the page shows. I found no break of the spec's three rules, no panic and no lost score.

### What I tried

All of it was on the released site, in Chromium.

- A driver that reads only the drawn arrows played 36 runs through level 10, some on a clean floor and some on a crowded one. In 10,425 statements, no live box left, nothing linked to garbage, there were never over six weak arrows, and each of the 316 hits came on time and took the arrow that the README says. In 44 runs, the gauge always matched the floor and added up to 32.
- Ten more runs went on to an ending, on levels 2 to 40. Every mark's lights and every crash's chain were right.
- Double clicks, Tab and then M or P, each way out of a pause, a mouse let go outside the window or in a pause, a finger held on a box as it's swept, and reduced motion.
- Eight damaged or odd saved scores, and blocked storage.
- Eight touch screens through level 11 and to an ending, and the listing in eight windows.

### Bugs

1. **A cut can show no cross.**
   - *Input:* let the floor fill to 21 boxes or more, until an arrow passes over a box and the program cuts it. On level 5, with `file` in space 0x03, `dog` in 0x0b and `cat` in 0x13, the program ran `file.next = weak cat`, which stranded `cat`.
   - *Right:* a red cross shows. The README promises one "where an ordinary arrow was cleared or replaced, even by a weak one", and allows such an arrow only to hide part of a name.
   - *Seen:* no cross at all, since it's wholly under `dog`. A weakened arrow has no dotted trace either. The same happened with `stack.next = null` and `blob.next = file` in other runs.
   - *How often:* 3 of 2,655 crosses were wholly hidden, all on crowded floors. Five more were 70% or more hidden, two of them in runs that kept the floor clean.
2. **The listing cuts off names in a narrow desktop window.**
   - *Input:* play to level 8 in a window of 768 × 600, 720 × 540 or 683 × 657, which is about half of a laptop's screen.
   - *Right:* each line shows whole, as it does at 1,024 × 600 and even at 568 × 320. What's cut off is the name of the box that the line is about.
   - *Seen:* 16 of 281 lines ran past the edge, with no way to scroll to the rest. `threads.next = weak duck` lost 19 pixels, which is over half of `duck`.

### For the owner to decide

- **Should over half of the hits be skipped?** The ticket says that a hit takes the oldest weak arrow. The README passes over any to or from garbage, which keeps the spec's rule. So 408 of 724 tenth statements weren't hits, and one run had just 2 hits in six levels.
- **Should a hit put out an earlier cross?** If the arrow was weakened just before, its cross goes on fading while the arrow is solid again, so it looks cut. That cross was under 1.5 seconds old in 3 of the 316 hits.
- **Should a finger that's still held take the wheel back?** Steer with one finger, and brush the floor with a second. The sweeper rolls to a stop, and ignores the first finger until it's lifted and pressed again.
- **Should Escape pause while a tooltip shows?** With the mouse resting on Sound, one press leaves the run going, though the README says that Escape pauses.
- **May the notice of a failed save cover the warning?** With storage blocked, pressing Sound brings up "Your changes couldn't be saved on this device". It was still there 20 seconds later, over most of "Running out of memory!".
