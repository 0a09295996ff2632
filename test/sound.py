#!/usr/bin/env python3
"""Checks that the built site is heard just when its sound is on."""
import json
import time

from devtools import SOUND, run

# This keeps the loudest sample that reaches the output. A strict browser lets sound begin only while
# a click or the end of a touch is being handled, as Safari may.
EAR = """
    window.ear = { peak: 0, is_strict: false }
    const may_begin = () => !ear.is_strict
      || (window.event?.isTrusted && ["click", "pointerup", "touchend"].includes(window.event.type))

    window.AudioContext = class extends AudioContext {
      #output = this.createAnalyser()
      constructor() {
        super()
        ear.context = this
        if (!may_begin()) this.suspend()
        const samples = new Float32Array(this.#output.fftSize = 32768)
        this.#output.connect(super.destination)
        setInterval(() => {
          this.#output.getFloatTimeDomainData(samples)
          ear.peak = samples.reduce((peak, sample) => Math.max(peak, Math.abs(sample)), ear.peak)
        }, 50)
      }

      get destination() { return this.#output }
      resume() { return may_begin() ? super.resume() : new Promise(() => {}) }
    }
"""


def visit_with_ear(tab, is_strict, has_sound):
    tab.visit()
    tab.evaluate(f"{EAR}; ear.is_strict = {json.dumps(is_strict)}")
    if tab.evaluate(f"document.querySelector('{SOUND}').ariaPressed") != json.dumps(has_sound):
        tab.evaluate(f"document.querySelector('{SOUND}').click()")


def expect_sweep(tab, is_heard):
    """Holds Right until temp is swept, and pauses."""
    tab.wait_for(".phase-playing")
    tab.key_down("ArrowRight", "ArrowRight")
    tab.wait_for(".listing .free")
    tab.key_down("p", "KeyP")
    if is_heard:
        tab.wait_until("ear.peak > 0.05", "no note reached the output")
    else:
        time.sleep(1)
        assert tab.evaluate("ear.peak") == 0, "a note reached the output with the sound off"


def check_sound(tab):
    for has_sound in [True, False]:
        visit_with_ear(tab, False, has_sound)
        tab.click(".welcome button")
        expect_sweep(tab, has_sound)

    # The sound is turned off after it has been made ready.
    visit_with_ear(tab, False, True)
    tab.click(".welcome button")
    tab.click(SOUND)
    expect_sweep(tab, False)


def check_strict_sound(tab):
    """Each button that starts a run or turns the sound on is enough, as the only real press."""
    def start_with_no_press(has_sound):
        visit_with_ear(tab, True, has_sound)
        tab.evaluate("document.querySelector('.welcome button').click()")
        tab.wait_for(".phase-playing")

    visit_with_ear(tab, True, True)
    tab.click(".welcome button")
    expect_sweep(tab, True)

    start_with_no_press(False)
    tab.click(SOUND)
    expect_sweep(tab, True)

    start_with_no_press(True)
    tab.key_down("ArrowUp", "ArrowUp")
    tab.wait_for(".report button:focus")
    tab.click(".report button")
    expect_sweep(tab, True)

    for button in [".pause .ghost", ".pause .primary"]:
        start_with_no_press(True)
        tab.key_down("p", "KeyP")
        tab.wait_for(button)
        tab.finish_animations()
        tab.click(button)
        expect_sweep(tab, True)

    # While one finger steers, another's tap makes no click.
    start_with_no_press(False)
    fingers = [{"id": 1, **tab.middle_of(".sweeper .beacon")}, {"id": 2, **tab.middle_of(SOUND)}]
    for action, points in [("touchStart", fingers[:1]), ("touchStart", fingers), ("touchEnd", [])]:
        tab.call("Input.dispatchTouchEvent", type=action, touchPoints=points)
    expect_sweep(tab, True)


run(check_sound, check_strict_sound)
