#!/usr/bin/env python3
"""Checks the built site's layout in hundreds of windows, with figures that would take an hour to earn."""
from devtools import SOUND, run

# These fall just past each whole rem, which is where a wider layout has least room.
WIDTHS = [320, *range(321, 1300, 16), 1300]
HEIGHTS = [300, 530, 900, 1400]

TOOLS = """
    window.write = (selector, words) => document.querySelector(selector).textContent = words
    window.box_of = selector => document.querySelector(selector).getBoundingClientRect()
    window.letters_of = element => {
      const range = new Range()
      range.selectNodeContents(element)
      return range.getBoundingClientRect()
    }
    null
"""


def in_every_window(tab, code):
    """Runs this code in a run, with a mouse and on a touch screen. It returns what's wrong, if anything."""
    faults = []
    for has_touch in [False, True]:
        tab.call("Emulation.setTouchEmulationEnabled", enabled=has_touch)
        tab.resize(1280, 800)
        tab.start_run()
        tab.key_down("ArrowRight", "ArrowRight")
        tab.wait_for(".listing li")

        # A page whose clock has stopped leaves its words as the code writes them.
        tab.stop_clock()
        tab.evaluate(TOOLS)
        for height in HEIGHTS:
            for width in WIDTHS:
                tab.resize(width, height)
                if fault := tab.evaluate(f"(() => {{ {code} }})()"):
                    faults.append(f"{width} x {height}{', touch' * has_touch}: {fault}")

    tab.call("Emulation.setTouchEmulationEnabled", enabled=False)
    tab.resize(1280, 800)
    assert not faults, f"in {len(faults)} windows, such as\n" + "\n".join(faults[::len(faults) // 8 + 1])


def check_floor_holds_still(tab):
    """Whatever the figures and the notice say, the floor stays put, and the figures can be read."""
    in_every_window(tab, """
        const places = new Set()
        for (const [score, best, used, notice] of [
          [0, 0, 9, "Get ready: 3"],
          [0, 0, 10, "Level 2 ./file_tree"],
          [0, 1000, 28, "Running out of memory! 8.0 s"],
          [9950, 9950, 9, "Green is live. Sweep the gray!"],
          [9950, 9950, 10, "Level 100 ./production"],
          [100000, 100000, 28, "Running out of memory! 8.0 s"],
          [100000, 1234500, 10, "Green is live. Sweep the gray!"],
          [1234500, 1234500, 11, "Get ready: 3"],
          [1e15, 1e15, 11, "Far more than any notice says. ".repeat(9)],
        ]) {
          write(".score", score.toLocaleString("en"))
          write(".best", best.toLocaleString("en"))
          write(".sum", `${used} used + ${32 - used} free = 32`)
          write(".notice", notice)
          places.add(JSON.stringify(box_of(".stage svg")))
          if (places.size > 1) return `the floor moves at ${score} points and ${used} used`

          // A window on its side that's smaller than any phone has never had room for the header.
          if (score == 1e15 || (innerHeight < innerWidth && innerWidth < 568)) continue
          const parts = [...document.querySelectorAll(".gauges dd, .toolbar")].map(letters_of).filter(part => part.width)
          const overlap = (a, b) => a.left < b.right && b.left < a.right && a.top < b.bottom && b.top < a.bottom
          if (parts.some((part, i) => part.right > box_of("main").right || parts.slice(0, i).some(other => overlap(part, other)))) {
            return `the header has no room for ${score} points and ${used} used`
          }
        }
    """)


def check_listing(tab):
    """Wherever the listing shows, so does all of its newest line, beside any number and under any hint."""
    in_every_window(tab, """
        if (!box_of(".listing").width) return
        const line = document.querySelector(".listing li:last-child")
        for (const number of [1, 141, 1041, 100041]) {
          for (const code of ["threads.next = strong sock", "// globals.next = null", "free(tea)"]) {
            write(".level .current", "Some boxes are shared. If one chain is cut, look for another before you sweep.")
            line.firstElementChild.textContent = number
            line.lastElementChild.textContent = code
            const [figures, letters] = [...line.children].map(letters_of), listing = box_of(".listing")
            const is_whole = listing.left <= figures.left || !figures.width
            if (!is_whole || figures.right > letters.left || letters.right > listing.right
                || letters.top < listing.top || letters.bottom > Math.min(listing.bottom, innerHeight)) {
              return `line ${number}, ${code}, is cut off`
            }
          }
        }
    """)


def check_blocked_storage(tab):
    """With no storage at all, a run that uses every button has the same floor in every frame, and no scroll bar."""
    blocker = tab.call("Page.addScriptToEvaluateOnNewDocument", source="""
        for (const name of ["localStorage", "sessionStorage", "indexedDB"]) {
          Object.defineProperty(window, name, { get() { throw new DOMException("Blocked", "SecurityError") } })
        }
    """)
    tab.call("Page.enable")
    tab.visit()
    tab.evaluate("""
        window.seen = new Set()
        const watch = () => {
          const { scrollWidth, scrollHeight } = document.documentElement
          const floor = document.querySelector("main:not(.phase-title, .phase-over) .stage svg")
          if (floor) seen.add(JSON.stringify([scrollWidth, scrollHeight, floor.getBoundingClientRect()]))
          requestAnimationFrame(watch)
        }
        watch()
    """)
    for button in [".welcome button", SOUND, "[aria-label=Pause]", ".pause .primary",
                   "[aria-label^=Mark]:enabled"]:
        tab.wait_for(button)
        tab.finish_animations()
        tab.click(button)

    tab.key_down("ArrowRight", "ArrowRight")
    tab.wait_until("document.querySelector('.best').textContent == '1,000'", "no best was set")
    seen = tab.evaluate("[...seen]")
    assert len(seen) == 1 and seen[0].startswith("[1280,800,"), seen
    tab.call("Page.removeScriptToEvaluateOnNewDocument", **blocker)


run(check_floor_holds_still, check_listing, check_blocked_storage)
