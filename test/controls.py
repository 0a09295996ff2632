#!/usr/bin/env python3
"""Checks presses that a page test can't make: other keyboards' keys, and a right button that's held."""
from devtools import run

# What the keys that are labeled P and M send on each keyboard, and where they are.
KEYBOARDS = {
    "Russian": (("з", "KeyP"), ("ь", "KeyM")),
    "Greek": (("π", "KeyP"), ("μ", "KeyM")),
    "Hebrew": (("פ", "KeyP"), ("צ", "KeyM")),
    "French": (("p", "KeyP"), ("m", "Semicolon")),
    "Dvorak with Caps Lock": (("P", "KeyR"), ("M", "KeyM")),
}


def expect_pause_and_mark(tab, pause, mark):
    tab.start_run()

    # M has to wait for the opening mark.
    tab.hurry_clock()
    tab.key_down(*pause)
    tab.wait_for(".phase-paused")
    tab.key_down(*pause)
    tab.wait_for(".toolbar [aria-label^=Mark]:enabled")
    tab.key_down(*mark)
    tab.wait_for("[aria-label='Mark, 1 left']")


def check_keyboards(tab):
    for name, keys in KEYBOARDS.items():
        print(name)
        expect_pause_and_mark(tab, *keys)


# This is space 0x19.
SPACE_AHEAD = ".space[transform='translate(260 520)']"


def check_right_button(tab):
    """Held on a space, the right button steers nothing and shows no target, where the left one does both."""
    for button in ["right", "left"]:
        tab.start_run()
        tab.hurry_clock()
        tab.mouse("mousePressed", SPACE_AHEAD, button)

        # The sweeper has until the opening mark is over to move.
        tab.wait_for("[aria-label^=Mark]:enabled")
        has_target, place = tab.evaluate("""[
            document.querySelector(".target") != null,
            document.querySelector(".sweeper").getAttribute("transform"),
        ]""")
        has_moved = place != "translate(110 520) rotate(0)"
        assert has_target == has_moved == (button == "left"), (button, has_target, place)
        tab.mouse("mouseReleased", SPACE_AHEAD, button)


run(check_keyboards, check_right_button)
