# The Memory Sweeper

An arcade game for programmers, in HTML and SVG. You are the garbage collector, at the wheel of a heavy street sweeper. A made-up program adds boxes to the floor and moves the arrows between them, and you sweep up the boxes that no chain of arrows reaches from a root. Touch a live box and the run ends, with the chain that needed it lit up.

It's written in Stet, whose pages are experimental. It has only been tried in Chromium.

    stet run --watch    # serves it at http://127.0.0.1:8080, and needs Node 22.15 or later
    stet prove          # proves the claims
    stet test           # runs the tests, some of them in Chromium. Add --scripts for test/ too
    stet release        # writes the site to site/dist

## How to play

- **Drive** with the arrow keys or WASD, and brake with Space. With a mouse or a finger, press and hold where you want to go. P or Escape pauses, and so does leaving the window. While a tooltip shows, the first Escape only closes it. P and M do nothing with Shift held.
- **A key or a finger that's held from before a run starts doesn't drive** until it's pressed again.
- **The newest finger on the floor steers.** When it lifts, the newest one that's still held there takes over. A finger that slides anywhere else begins the browser's own scroll, and no later one steers until it's lifted.
- **A tap does the same whether or not another finger is down,** on any button or outside the pause's dialog. It counts once, as the finger lifts.
- **A pause ends with a count** of 3, 2, 1, at half a second each, though Start over has none. It shows the sweeper and the boxes, but no arrows, crosses or lights, and the listing stays as it was. Nothing moves, no clock runs, Mark is refused at no cost, and another pause starts it again from 3. A key or a pointer that's still held drives as soon as it ends, unless you left the window after pressing it. A pointer that's first pressed while the pause's dialog is up doesn't drive afterwards.
- **Follow the arrows,** since live boxes and garbage look the same. A red cross shows for a moment where an ordinary arrow was cleared or replaced, even by a weak one. A dotted trace shows with it, unless the arrow was only weakened. Losing a weak arrow shows neither.
- **A cross lies on the cut arrow's line, clear of every box,** even one that lands while it fades. It's at the line's middle, or if that's on a space, in the next lane toward the arrow's head. It's drawn over the arrows, though the sweeper and the scraps of a swept box may pass over it.
- **A weak arrow keeps nothing alive.** It's dashed, with a hollow head, and is never part of a chain or a ring. Under a mark, at either ending and in the demo, it has garbage's gray wherever it starts.
- **`user.ref = weak tea` makes one,** from a root or a live box to another live box. Either kind of arrow replaces either, so the program can weaken an arrow where it lies and strand all beyond it. The floor holds six at most, counting those that start at garbage.
- **A decoy is a garbage box that a root or a live box points at weakly.** Sweeping a box removes every weak arrow to it or from it. For each that made it a decoy, the listing adds a line such as `// user.ref = null`, in alphabetical order. Those lines take no beat, and appear during a mark too.
- **A cache hit, `user.ref = strong tea`, makes a weak arrow ordinary** where it lies. It takes a beat, shows no cross and scores nothing. It leaves an earlier cross to fade. From then on the arrow is like any other, and no longer counts toward the six.
- **Every tenth statement is a hit,** counting from level 5's first and on through the later levels. `free` lines and `//` lines don't count, and the demo counts from its own first statement. If there's no arrow to take, the statement is chosen as usual, and the next hit is due ten later.
- **A hit takes the weak arrow that has been on the floor longest,** where one that was weakened in place counts from then. It passes over any that starts at garbage or points at garbage, since the program never touches garbage, however often that leaves none to take. So a decoy never comes back to life.
- **Mark** (M) stops the program for three seconds and shows which boxes are live, though not during a pause or its count. A run opens with a free mark and two to spend. Each level gives one more, and you can hold three.
- **Keep memory out of the red,** which is 28 or more of the 32 spaces. Eight seconds there end the run, and time out of the red wins them back slowly.
- **A box scores 100,** with 200 more if sweeping it breaks a ring, 150 more if it's a decoy, however many arrows make it one, and 50 more in a drift. Sweep the next within 2.5 seconds to raise the multiplier, up to ×5.
- **Levels** bring lists, trees, rings, shared boxes, weak arrows and then all of them, each faster than the last. The program also hurries while the floor has no garbage. With no room to build and no other move, it makes the smallest cut that it can.
- **Shared boxes wait for level 4.** On levels 1 to 3, each live box has exactly one chain from a root, where a chain visits no box twice. So level 3 has its rings.
- **Weak arrows wait for level 5,** `./thumbnails`. `./production` starts at level 6, and has them too.
- **Each trap really turns up.** Of 100 autopilot runs through level 6, at least 90 break a ring on level 3, and at least 90 sweep a decoy on level 5. Decoys are a fifth or more of the boxes swept on level 5, and a tenth or more on level 6. Counted after each statement, a third or more of the weak arrows point at live boxes.
- **An arrow may pass over another box** on a crowded floor, and it then hides part of that box's name.
- **After a crash, the whole chain shows.** Its arrows and its boxes' names are drawn over everything else, and the sweeper stays in sight under them.
- **The floor holds still from a run's first frame until it ends,** whatever the figures, the notices and the level's hint say. Only a change to the window moves it or resizes it.
- **On a phone, the floor keeps its size when a run ends,** and nothing covers it. The report's heading and Sweep again stay in view, and the rest scrolls. A tablet's floor may shrink under the report.
- **Each line of the listing shows its whole width,** and wraps where it has to. An upright screen has no listing.
- **High contrast shows all that ordinary colors do,** in a dark theme or a light one. The marks, the bars and the icons take the theme's colors, while the floor, the first screen's sample boxes and memory's red keep their own.
- **Every window shows the best score,** on the first screen and with the results, once there is one. The header has it too in a window over 1,088 pixels wide.

The browser keeps your best score, as you earn it, and whether the sound is on. If it won't, no notice comes up during a run. The results own up to a best that wasn't saved, and nothing is said about the sound.

## The rules that it keeps

These are proved, for every state of the game and every frame that ends without a panic. A root "reaches" a box if a chain of ordinary arrows leads there, as [arrows.stet](site/src/rules/arrows.stet) defines it.

Where a rule says what no frame does, it's only tested that the opening floor keeps that rule too.

### Memory

- **A box is garbage exactly when no root reaches it,** whatever else points at it, so a ring is no exception.
- **A weak arrow never keeps a box alive.** Take them all away, and just the same boxes are live. That none is part of a ring is only tested.
- **Used and free spaces always add up to 32.** Each space is one or the other, no arrow starts or ends at an empty one, and a field holds one arrow at most, of either kind.
- **No live box ever leaves the floor.** A swept box takes just the arrows to it and from it, and that doesn't change which boxes are live.
- **A weak arrow goes when its box is swept,** so it never points at the next box that's put there.
- **The floor never holds over six weak arrows,** and no frame before level 5 adds one.

### The program

- **The program never links to garbage, even weakly.** It names only roots, live boxes and, for a new box, a free space.
- **Memory refuses a statement that names anything else.** It also refuses a seventh weak arrow, a weak arrow from a box to itself, and a hit on an arrow that isn't there. It refuses nothing more, and the program never chooses a statement that it would refuse.
- **The program can always choose a statement.** It clears a field that's already empty only if no box is live.
- **From level 5 on, it chooses a hit for every tenth statement,** if a weak arrow leads from a root or a live box to a live box. It chooses a hit at no other time. That the count starts at zero, and that only a statement changes it, are only tested.
- **A hit takes the oldest such arrow.**
- **A hit changes just one arrow,** from weak to ordinary. It adds or removes no box, leaves just the same ones live, and never counts as a cut.
- **No frame before level 4 gives a box a second chain.** That rings and shared boxes do form on their levels is only tested.
- **No frame lays an arrow along another that runs the same way,** which would hide it. That the check finds every such pair is only tested, and so is that opposite arrows are drawn side by side.

That the game runs each statement that the program chooses, and how often, are only tested. So the proofs rule out a hit at the wrong time, but it takes the tests to show that hits do come.

### The sweeper

Distances here go from the sweeper's middle to a box's, on a floor where a box is 54 wide.

- **Garbage stays, and stays garbage, until the brooms reach it. Then it's swept in that frame.** Nothing else counts as a box swept, or changes the points. How many it earns is only tested.
- **Sweeping a decoy adds one to Decoys swept,** however many arrows make it one, and nothing else does. Its lines in the listing are only tested.
- **A run ends in a crash exactly when a frame leaves the sweeper touching a live box.** That it can't jump a box in one frame is only tested.
- **The brooms reach one box at most, and only a near one.** The sweeper touches a box that's within 47 both across and down, and none that's 56.1 or more away in either direction. It picks up garbage from a little further: always within 53, and never from 64.1. Just where each edge lies, and that spaces are 130 apart, are only tested.
- **A new box never lands on the sweeper or beside it,** meaning within 87 both across and down. That none lands further along its way is only tested.

### Lights, marks and the clock

- **The chain that's reported for a crash is real:** its arrows are on the floor, none is weak, and they lead from a root to that box. Just those arrows and their boxes are given the chain's light.
- **When the floor is revealed, every other box and arrow is given the right light,** live or garbage, and otherwise none is. An ordinary arrow goes by where it starts, and a weak one always has garbage's light. When the page reveals the floor is only tested.
- **A run ends for lack of memory exactly when its eight seconds run out,** and they run only while 28 or more spaces are in use.
- **A mark stops the program and those seconds.** It costs one mark, and is refused just when there's none left, one is showing or the run is over. That it lasts three seconds of play, and that a pause and its count refuse it too, are only tested.
- **Only a new level gives a mark.** A frame that brings a level adds one mark, up to three, and no other frame changes how many there are. Counting the boxes toward a level is only tested.

### What's only tested

The proofs stop at site/src/rules, and their seconds are the ones that the page hands to each frame. These are only tested:

- What the page draws. The tests read the arrows back from their geometry, on all six kinds of level and on staged floors with `ref` arrows, opposite ones, weak ones and hits. They compare them with the program's listing, the crosses, the lights, the crash report and the figures.
- That a cross is on its line and clear of every space and root. That's tried for each of the 1,088 arrows that there could be, and Chromium measures that a box stays clear of the lane as it lands.
- The color that Chromium paints for each light, that nothing hides a pixel of a crash's chain, that a weak arrow is dashed and hollow on the smallest phone without color, and that M and P work in other keyboard layouts. These are in test/chromium.py.
- That every word, icon and bar can be made out with forced colors, dark and light. That's in test/contrast.py, and is Chromium's imitation of a contrast theme.
- That a note reaches the output just when the sound is on, even where sound may begin only during a press. That's in test/chromium.py, whose Chromium imitates such a browser.
- That a pause and its count change nothing in the run, and show no arrow, cross or light.
- That a stall between frames counts as a twentieth of a second at most.
- Which finger steers, and that a tap counts once, whatever another finger does.
- The driving, the keys, the score, finding rings, the levels, the streak's timer and the best score.
- That the page fits a touch screen from 320 to 440 pixels across, held either way up, and that its floor is no smaller at either ending. That's Chromium's imitation of a phone, and not a real one. The header is also tried in windows up to 1,200 wide.
- That the floor holds still. test/layout.py tries short and long figures and notices in 512 windows from 320 to 1,300 wide, and a run with no storage.
- That the listing's longest line shows whole, in each of those windows that has a listing.
- That a new level's glow reaches past its words, and that an upright first screen says what a decoy is.
- That nearly every arrow is short.
- That the game can be played. The demo's autopilot gets through six levels in the tests.
- That each trap turns up as often as it should, over 100 runs of the autopilot at 20 frames a second.

The opening's statements are checked at run time, as are some indexes and sums. The game panics if one is wrong, and no claim rules that out.

Nobody has listened to the sound, and no real iPhone was tried. The sound is made ready during the press of a button that starts or resumes a run or turns the sound on, since Safari may allow it only then. The game needs sight, and its difficulty was tuned against the autopilot and not against people.

## The code

| In site/src | |
|-|-|
| rules/ | The game, with no vars or views. Start with arrows, tracing, memory and game, which have the main proofs. |
| session, input, taps, screen, effects, listing, sound, saved | The page's state, and the frame loop. |
| setup | A port that says where a run begins, so that a page test can choose its level and its floor. |
| app, views/ | The markup and the SVG, each with its style sheet. |

It uses Stet's look, icons, dialog, tooltips and shortcuts. Three parts that might have fitted were left:

- **Toasts,** because a notice here lasts as long as a state of the game does, and mustn't catch the pointer that's steering.
- **The shortcuts' help sheet,** and their listener for the driving keys, because those keys are held and not pressed.
- **extra/data_table,** because the results are five labeled figures, with nothing to sort or filter.
