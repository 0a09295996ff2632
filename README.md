# The Memory Sweeper

An arcade game for programmers, in HTML and SVG. You are the garbage collector, at the wheel of a heavy street sweeper. A made-up program adds boxes to the floor and moves the arrows between them, and you sweep up the boxes that no chain of arrows reaches from a root. Touch a live box and the run ends, with the chain that needed it lit up.

It's written in Stet, whose pages are experimental. It has only been tried in Chromium.

    stet run --watch    # serves it at http://127.0.0.1:8080, and needs Node 22.15 or later
    stet prove          # proves the claims
    stet test           # runs the tests, some of them in Chromium
    stet release        # writes the site to site/dist

## How to play

- **Drive** with the arrow keys or WASD, and brake with Space. With a mouse or a finger, press and hold where you want to go. P or Escape pauses, and so does leaving the window.
- **Follow the arrows,** since live boxes and garbage look the same. A red cross shows for a moment where an arrow was cut.
- **Mark** (M) stops the program for three seconds and shows which boxes are live. A run opens with a free mark and two to spend. Each level gives one more, and you can hold three.
- **Keep memory out of the red,** which is 28 or more of the 32 spaces. Eight seconds there end the run, and time out of the red wins them back slowly.
- **A box scores 100,** with 200 more if sweeping it breaks a ring and 50 more in a drift. Sweep the next within 2.5 seconds to raise the multiplier, up to ×5.
- **Levels** bring lists, trees, rings, shared boxes and then all of them, each faster than the last. The program also hurries while the floor has no garbage.

The browser keeps your best score, and whether the sound is on.

## The rules that it keeps

These are proved, for every state of the game. "Reaches" is defined once, by chains of arrows, in [arrows.stet](site/src/rules/arrows.stet).

- **A box is garbage exactly when no root reaches it,** whatever else points at it, so a ring is no exception.
- **The program never links to garbage,** and garbage stays garbage until it's swept. The program only proposes statements. Memory checks each one, and it's that check which is proved. That the program proposes nothing that gets refused is only tested.
- **Used and free spaces always add up to 32.** Each space is one or the other, and no arrow starts or ends at an empty one.
- **A run ends in a crash exactly when the sweeper touches a live box.** The geometry of what counts as touching is only tested.
- **The chain that's reported for a crash is real:** its arrows are on the floor, and lead from a root to that box. Just those arrows and their boxes are chosen to be lit as the chain.
- **No live box ever leaves the floor,** and sweeping garbage doesn't change which boxes are live.
- **A box is only chosen to be shown as live or as garbage if it is.**
- **A run only ends for lack of memory while 28 or more spaces are in use.**

These are only tested:

- What the page draws. The tests read the arrows back from their geometry, and compare them with the program's listing, the boxes' colors and the figures.
- The driving, the score, finding rings, the levels, the timers, pausing and the layout on a phone.
- That a new box never lands beside the sweeper or in its way, and that nearly every arrow is short.
- That the game can be played. The demo's autopilot gets through five levels in the tests.

Nobody has listened to the sound. A test only shows that it plays without an error. The game needs sight, and its difficulty was tuned against the autopilot and not against people.

## The code

| In site/src | |
|-|-|
| rules/ | The game, with no vars or views. Start with arrows, tracing, memory and game, which have the proofs. |
| session, input, screen, effects, listing, sound, saved | The page's state, and the frame loop. |
| app, views/ | The markup and the SVG, each with its style sheet. |

It uses Stet's look, icons, dialog, tooltips and shortcuts. Three parts that might have fitted were left:

- **Toasts,** because a notice here lasts as long as a state of the game does, and mustn't catch the pointer that's steering.
- **The shortcuts' help sheet,** and their listener for the driving keys, because those keys are held and not pressed.
- **extra/data_table,** because the results are four labeled figures, with nothing to sort or filter.
