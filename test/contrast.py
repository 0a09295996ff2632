#!/usr/bin/env python3
"""Checks what the built site paints with forced colors, as in Windows' contrast themes."""
import json

from devtools import SOUND, run

# The least contrast at which a shape counts as seen, which is WCAG's.
CLEAR = 3


def use_theme(tab, theme):
    features = {"forced-colors": "active", "prefers-color-scheme": theme}
    tab.call("Emulation.setEmulatedMedia", features=[{"name": name, "value": value} for name, value in features.items()])


def look(tab, code):
    """Runs this code on a picture of the window, with ways to read it."""
    tab.finish_animations()
    area = tab.evaluate("({ x: 0, y: 0, width: innerWidth, height: innerHeight })")
    return tab.read_picture(area, """
        const boxes = selector => [...document.querySelectorAll(selector)].map(each => each.getBoundingClientRect())
        const color = (x, y) => [0, 1, 2].map(i => paint[4 * (Math.floor(y) * image.width + Math.floor(x)) + i])
        const light = (x, y) => color(x, y).reduce((sum, level, i) => sum + [0.21, 0.72, 0.07][i] * (level / 255) ** 2.2, 0.05)
        const contrast = lights => Math.max(...lights) / Math.min(...lights)
        const lights_in = box => {
          const lights = []
          for (let y = Math.floor(box.top); y < Math.min(box.bottom, innerHeight); y++) {
            for (let x = Math.floor(box.left); x < box.right; x++) lights.push(light(x, y))
          }
          return lights
        }
    """ + code)


def filled(tab, selector, along=0.5):
    """Whether each of these stands out from the page, at this share of its width."""
    return look(tab, f"""return boxes({json.dumps(selector)}).map(box => {{
        return contrast([light(box.x + box.width * {along}, box.y + box.height / 2), light(0, 0)]) >= {CLEAR}
    }})""")


def is_clear(tab, selector):
    return look(tab, f"return contrast(lights_in(boxes({json.dumps(selector)})[0])) >= {CLEAR}")


def check_gauges(tab):
    for width, height in [(320, 568), (1280, 800)]:
        tab.resize(width, height)
        tab.start_run()
        tab.stop_clock()
        assert filled(tab, ".pip") == [True, True, False]
        assert filled(tab, ".cells span") == [True] * 11 + [False] * 21

        # Half of the level's bar fills between 8 to go and 4 to go.
        for swept in [0, 4]:
            tab.evaluate(f"document.querySelector('progress').value = {swept}")
            assert [filled(tab, "progress", along) for along in (0.45, 0.55)] == [[swept == 4], [False]]

    tab.start_run()
    tab.wait_for("[aria-label^=Mark]:enabled")
    assert filled(tab, ".pip") == [True, True, False]
    tab.key_down("m", "KeyM")
    tab.wait_for("[aria-label='Mark, 1 left']")
    assert filled(tab, ".pip") == [True, False, False]


def check_sound_icon(tab):
    tab.visit()
    for _ in ["on", "off"]:
        for under_mouse in ["h1", SOUND]:
            tab.mouse("mouseMoved", under_mouse)
            assert is_clear(tab, f"{SOUND} svg")
        tab.click(SOUND)


def check_samples(tab):
    tab.start_run()
    on_floor = [tab.colors(f".box.{light} .lid") for light in ["live", "garbage", "unlit"]]
    tab.visit()
    samples = look(tab, """
        return boxes(".welcome li:not(.dashed)").map(box => `rgb(${color(box.x + 6, box.y + 16).join(", ")})`)
    """)
    assert [{sample} for sample in samples] == on_floor, (samples, on_floor)
    assert is_clear(tab, ".dashed svg")


def faint_parts(tab):
    """The words, icons and bars that can't be made out. The floor keeps its own colors."""
    return set(look(tab, f"""
        const screen = document.querySelector("dialog") ?? document.body
        return [...screen.querySelectorAll(":not(svg *, .stage svg)")]
          .filter(each => each.matches("svg, :empty") || [...each.childNodes].some(node => node.data?.trim()))
          .filter(each => each.checkVisibility({{ visibilityProperty: true }}))
          .filter(each => {{
            const lights = lights_in(each.getBoundingClientRect())
            return lights.length > 0 && contrast([...lights, light(0, 0)]) < {CLEAR}
          }})
          .map(each => `<${{each.localName}} class="${{each.getAttribute("class") ?? ""}}">${{each.textContent}}`)
    """))


def check_every_screen(tab):
    def sweep_a_box():
        tab.start_run()
        tab.key_down("ArrowRight", "ArrowRight")
        tab.wait_for(".listing .free")

    tab.resize(1280, 1000)
    tab.visit()
    tab.evaluate("localStorage.clear()")
    tab.stop_clock()
    faint = faint_parts(tab)

    sweep_a_box()
    tab.mouse("mousePressed", "[data-name=tea]")
    tab.wait_for(".total mark")
    tab.mouse("mouseReleased", "[data-name=tea]")
    faint |= faint_parts(tab)

    sweep_a_box()
    tab.stop_clock()
    faint |= faint_parts(tab)
    tab.key_down("p", "KeyP")
    tab.wait_for(".pause")
    faint |= faint_parts(tab)
    assert not faint, faint


# Each state that's told by paint and not by words: what shows it, and a change of it.
STATES = [
    (".pip", "it.classList.toggle('full')"),
    (".cells span", "it.classList.toggle('used')"),
    (".cells :nth-child(31)", "it.classList.toggle('red')"),
    (".cells :last-child", "it.classList.toggle('used')"),
    (".memory", "it.classList.toggle('low')"),
    (".streak dd", "it.style.setProperty('--left', 1)"),
    ("progress", "it.value = 1"),
    ("[aria-label=Pause]", "it.disabled = true"),
]


def check_states_differ(tab):
    tab.start_run()
    tab.stop_clock()
    alike = []
    for selector, change in STATES:
        read = f"return lights_in(boxes({json.dumps(selector)})[0])"
        before = look(tab, read)
        tab.evaluate(f"{{ const it = document.querySelector({json.dumps(selector)}); {change} }}")
        if sum(max(a, b) / min(a, b) > 1.5 for a, b in zip(before, look(tab, read))) < 10:
            alike.append((selector, change))

    assert not alike, alike


def check_both_themes(tab):
    for theme in ["dark", "light"]:
        print(theme)
        use_theme(tab, theme)
        for check in [check_gauges, check_sound_icon, check_samples, check_every_screen, check_states_differ]:
            check(tab)


run(check_both_themes)
