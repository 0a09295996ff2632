# The Memory Sweeper

This is an arcade game for programmers, in HTML and SVG. You are the garbage collector, at the wheel of a heavy street sweeper. A made-up program adds boxes to the floor and moves the arrows between them. You sweep up the boxes that no chain of arrows reaches from a root, and if you touch one that's still needed, the run ends.

It's written in Stet, whose pages are experimental. It needs sight, and has only been tried in Chromium.

## Your first run

With Stet and Node 22.15 or later, run this in the project's folder, and open http://127.0.0.1:8080 in a wide window.

    stet run --watch

1. Press **Start sweeping**. For the first four seconds, live boxes are green and garbage is gray.
2. Hold the Right arrow key for the first three seconds. You sweep `temp`, `ping` and `pong`, for 1,000 points. Then brake with Space.
3. Once the colors fade, every box looks the same, so **follow the arrows** from the three roots in the walls. Nothing leads to `echo`, so you can sweep that too.
4. Watch for a red cross, which shows where the program has cut an arrow. The boxes beyond it may now be garbage. If you lose track, press M to see the colors again.

## The rules

### Driving

Drive with the arrow keys or WASD, and brake with Space. With a mouse or a finger, press and hold where you want to go. P or Escape pauses the run, and so does leaving the window.

### Live boxes and garbage

- A box is **live** if a chain of ordinary arrows leads to it from a root. Any other box is **garbage**, even if it's in a ring of boxes that point at each other. The two look the same.
- A **weak arrow** is dashed, with a hollow head. It keeps nothing alive, and is never part of a chain or a ring.
- A **decoy** is a garbage box that a root or a live box points at weakly.
- A red **cross** shows for a moment where an ordinary arrow was cleared or replaced, even by a weak one. A dotted **trace** shows with it, unless the arrow was only weakened. Losing a weak arrow shows neither.

### Marks

A **mark** (M) stops the program for three seconds, and shows which boxes are live. A run opens with a free mark and two to spend. Each level gives one more, and you can hold three.

### How a run ends

- Touching a live box is a **crash**, which lights up the chain that needed it.
- Memory is **in the red** when 28 or more of its 32 spaces are used. Eight seconds there end the run, and time out of the red wins them back slowly.

### Scoring

- A box scores 100. It earns 200 more if sweeping it breaks a ring, 50 more in a drift, and 150 more if it's a decoy, however many arrows make it one.
- Sweep the next box within 2.5 seconds to raise the multiplier, up to ×5.
- The browser keeps your best score as you earn it, and whether the sound is on.

### Levels

Each level is faster than the last, and the program also hurries while the floor has no garbage.

- Levels 1 to 3 bring lists, trees and rings. On these, each live box has exactly one chain from a root, where a chain visits no box twice.
- Level 4 brings shared boxes, which have more than one.
- Level 5, `./thumbnails`, brings weak arrows and cache hits. From level 6 on, `./production` has everything.

### The program

The **listing** beside the floor shows the latest 24 lines of the program, with your sweeps among them.

- The program never touches garbage, so a decoy never comes back to life. With no room to build and no other move, it makes the smallest cut that it can.
- `user.ref = weak tea` makes a weak arrow, from a root or a live box to another live box. Either kind of arrow replaces either, so the program can weaken an arrow where it lies and strand all beyond it.
- The floor holds six weak arrows at most, counting those that start at garbage. Sweeping a box removes every one to it or from it.
- `user.ref = strong tea` is a **cache hit**, or a hit for short. It makes a weak arrow ordinary where it lies, so that it no longer counts toward the six. It takes a beat like any statement, shows no cross and scores nothing.
- Every tenth statement is a hit, counting from level 5's first and on through the later levels. It takes the weak arrow that has been on the floor longest, passing over any to or from garbage. If that leaves none, the statement is chosen as usual, and the next hit is due ten later.

### Fine points

#### The program's lines

- When a decoy is swept, the listing adds a line such as `// user.ref = null` for each arrow that made it one, in alphabetical order. Those lines take no beat, and appear during a mark too.
- `free` lines and `//` lines don't count toward a hit, and the demo counts from its own first statement. An arrow that was weakened in place is as old as its weakening.
- Each trap really turns up. Of 100 autopilot runs through level 6, at 20 frames a second, at least 90 break a ring on level 3, and at least 90 sweep a decoy on level 5. Decoys are a fifth or more of the boxes swept on level 5, and a tenth or more on level 6. Counted after each statement, a third or more of the weak arrows point at live boxes.

#### Pauses

- A pause ends with a count of 3, 2, 1, at half a second each. Another pause starts it again from 3, and Start over has none.
- During a pause and its count, nothing moves, no clock runs, and Mark is refused at no cost. The sweeper and the boxes show, but no arrows, crosses or lights, and the listing stays as it was.
- A key or a pointer that's still held drives as soon as the count ends, unless you left the window after pressing it. A pointer that's first pressed while the pause's dialog is up doesn't.

#### Keys and fingers

- A key or a finger that's held from before a run doesn't drive until it's pressed again.
- While a tooltip shows, the first Escape only closes it. P and M do nothing with Shift held.
- The newest finger on the floor steers, and when it lifts, the newest that's still held there takes over. A finger that slides anywhere else begins the browser's own scroll, and no later one steers until it's lifted.
- A tap on any button, or outside the pause's dialog, counts once as the finger lifts, whether or not another finger is down.

#### The picture

- A cross lies on the cut arrow's line, clear of every box, even one that lands while it fades. It's at the line's middle, or if that's on a space, in the next lane toward the arrow's head. It's drawn over the arrows, though the sweeper and a swept box's scraps may pass over it. A hit leaves an earlier cross to fade.
- Under a mark, at either ending and in the demo, a weak arrow has garbage's gray wherever it starts.
- On a crowded floor, an arrow may pass over another box and hide part of its name. After a crash, the chain's arrows and names are drawn over everything else, and the sweeper stays in sight under them.
- High contrast shows all that ordinary colors do, in a dark theme or a light one. The marks, the bars and the icons take the theme's colors, while the floor, the first screen's sample boxes and memory's red keep their own.

#### Windows and saving

- The floor holds still from a run's first frame until it ends, whatever the figures, the notices and the level's hint say. Only a change to the window moves it or resizes it.
- When a run ends on a phone, the floor keeps its size and nothing covers it. The report's heading and Sweep again stay in view, and the rest scrolls. A tablet's floor may shrink under the report.
- Each line of the listing shows whole, and wraps where it has to. An upright screen has no listing.
- Once there's a best score, every window shows it on the first screen and with the results. The header has it too in a window over 1,088 pixels wide.
- If the browser won't save, no notice comes up during a run. The results own up to a best that wasn't saved, and nothing is said about the sound.

## What is proved

These hold for every state of the game, and every frame that ends without a panic. A root "reaches" a box if a chain of ordinary arrows leads there, as [arrows.stet](site/src/rules/arrows.stet) defines it.

### Memory

- A box is garbage exactly when no root reaches it, so a ring is no exception. Take every weak arrow away, and just the same boxes are live.
- Used and free spaces always add up to 32. Each space is one or the other, no arrow starts or ends at an empty one, and a field holds one arrow at most.
- No live box ever leaves the floor. A swept box takes just the arrows to it and from it, weak ones included, and that doesn't change which boxes are live.
- The floor never holds over six weak arrows, and no frame before level 5 adds one.

### The program

- The program never links to garbage, even weakly. It names only roots, live boxes and, for a new box, a free space.
- Memory refuses a statement that names anything else. It also refuses a seventh weak arrow, a weak arrow from a box to itself, and a hit on an arrow that isn't there. It refuses nothing more.
- The program can always choose a statement, and never one that memory would refuse. It clears a field that's already empty only if no box is live.
- From level 5 on, it chooses a hit for every tenth statement that it counts, if a weak arrow leads from a root or a live box to a live box. It takes the oldest such arrow, and chooses a hit at no other time.
- A hit changes just one arrow, from weak to ordinary. It adds or removes no box, leaves just the same ones live, and never counts as a cut.
- No frame before level 4 gives a box a second chain.
- No frame lays an arrow along another that runs the same way, as the game's own check judges that.

### The sweeper

Distances here go from the sweeper's middle to a box's, and a box is 54 wide.

- Garbage stays, and stays garbage, until the brooms reach it. Then it's swept in that frame. Nothing else counts as a box swept, or changes the points.
- Sweeping a decoy adds one to Decoys swept, however many arrows make it one, and nothing else does.
- A run ends in a crash exactly when a frame leaves the sweeper touching a live box.
- The brooms reach one box at most. The sweeper touches a box that's within 47 both across and down, and none that's 56.1 or more away in either direction. It picks up garbage from a little further: always within 53, and never from 64.1.
- A new box never lands within 87 of the sweeper, both across and down.

### Lights, marks and the clock

- The chain that's reported for a crash is real: its arrows are on the floor, none is weak, and they lead from a root to that box. Just those arrows and their boxes are given the chain's light.
- When the floor is revealed, every other box and arrow is given the right light, live or garbage, and otherwise none is. An ordinary arrow goes by where it starts, and a weak one always has garbage's light.
- A run ends for lack of memory exactly when its eight seconds run out, and they run only while 28 or more spaces are in use.
- A mark stops the program and those seconds. It costs one mark, and the game refuses it just when there's none left, one is showing or the run is over.
- A frame that brings a new level adds one mark, up to three, and no other frame changes how many there are.

## What is only tested

The proofs stop at site/src/rules, and their seconds are the ones that the page hands to each frame. Where a proof says what no frame does, it's only tested that the opening floor keeps that rule too. The rest is only tested as well:

- **The program.** The game runs each statement that's chosen, on its beat, so hits do come. Their count starts at zero, and only a statement changes it. Rings, shared boxes and decoys turn up on their levels.
- **Arrows.** Every ring is found, and no weak arrow is part of one. Every arrow that lies along another is found, opposite ones are drawn side by side, and nearly all are short. Each of the 1,088 possible arrows has its cross in the right place.
- **The sweeper.** It drives as it should, can't jump a box in one frame, and has no box land further along its way. Tests also fix just where its reach ends, and that spaces are 130 apart. The autopilot gets through six levels.
- **Points and time.** Tests cover each box's points, the streak's timer, the best score, counting boxes toward a level, and a decoy's lines. A mark lasts three seconds of play, a pause and its count change nothing and refuse a mark, and a stall counts as a twentieth of a second at most.
- **The picture.** Tests read the arrows back from their geometry, and compare them with the listing, the crosses, the lights, the report and the figures. They also check when the floor is revealed, and what Chromium paints, with forced colors too.
- **Controls and sound.** Tests cover the keys on several keyboards, the mouse, fingers and taps. A note reaches the output just when the sound is on, even where it may begin only during a press, as Safari may require.
- **Windows.** The page fits touch screens from 320 to 440 pixels across, either way up. The floor holds still and the listing shows whole in 512 windows from 320 to 1,300 wide. The header and the report fit too, a new level's glow reaches past its words, and an upright first screen says what a decoy is.

The opening's statements are checked at run time, as are some indexes and sums. The game panics if one is wrong, and no claim rules that out.

The phones, the contrast themes and that limit on sound are Chromium's imitations, and no real iPhone was tried. Nobody has listened to the sound. The difficulty was tuned against the autopilot, and not against people.

## The code

    stet prove      # proves the claims
    stet test       # runs the tests, some of them in Chromium. Add --scripts for test/ too
    stet release    # writes the site to site/dist

| In site/src | What's there |
|-|-|
| rules/ | This is the game, with no vars or views. Start with arrows, tracing, memory, program and game, which have the main proofs. promises has the spec functions for game's claims, and wording makes the listing's lines. |
| session, keys, input, taps, screen, effects, listing, sound, saved | These hold the page's state, and session runs the frames. |
| setup | This port says where a run begins, so that a page test can choose its level and its floor. |
| app, views/ | These draw the page, and each view's style sheet is beside it. The shared colors are in site/style.css, and all that depends on the window is in site/layouts.css. |
| tests/ | The page's tests have a file for each subject, and share the steps and floors in tests/support. |

The rules' tests are beside the rules. Both kinds stage a floor by lines of the program, as [staging.tests](site/src/rules/staging.tests) explains. The scripts in test/ check the built site's paint, contrast, sound, controls and layout.

The page uses Stet's look, icons, dialog, tooltips and shortcuts. Three parts that might have fitted were left:

- Toasts were left because a notice here lasts as long as a state of the game does, and mustn't catch the pointer that's steering.
- The shortcuts' help sheet, and their listener for the driving keys, were left because those keys are held and not pressed.
- extra/data_table was left because the results are five labeled figures, with nothing to sort or filter.
