#!/usr/bin/env python3
"""Checks the colors and the pixels that the built site paints on the floor."""
import colorsys
import json
import re

from devtools import run


def name_of(color):
    hue, saturation, _ = colorsys.rgb_to_hsv(*(float(n) for n in re.findall(r"[\d.]+", color)[:3]))
    degrees = hue * 360
    if degrees > 340 and saturation > 0.1:
        return "red"
    if saturation < 0.3:
        return "gray"
    return "tan" if 20 < degrees < 50 else "green" if 100 < degrees < 175 else color


def expect_light(tab, light, box, arrow=None):
    for selector, part, expected in [(f".box.{light} .lid", "fill", box),
                                     (f".arrow.{light} .shaft", "stroke", arrow)]:
        if expected:
            found = {name_of(color) for color in tab.colors(selector, part)}
            assert found == {expected}, f"{selector} should be {expected}, but is {found}"


def check_colors(tab):
    tab.start_run()

    # Once the opening mark has faded, live boxes and garbage look the same.
    expect_light(tab, "unlit", "tan")
    assert len(tab.colors(".box .lid")) == 1
    assert len(tab.colors(".arrow:not(.from-root) .shaft", "stroke")) == 1

    # A crash lights the whole floor, and leaves it lit.
    tab.start_run()
    tab.key_down("ArrowUp", "ArrowUp")
    expect_light(tab, "struck", "red")
    expect_light(tab, "live", "green", "green")
    expect_light(tab, "garbage", "gray", "gray")

    # That chain is one arrow long, so another box stands in for one in its middle.
    tab.evaluate("document.querySelector('.box.live').classList.replace('live', 'needed')")
    expect_light(tab, "needed", "red", "red")


# The part of the window between stack and tea, where the crash's chain lies.
AROUND_CHAIN = {"x": 300, "y": 220, "width": 420, "height": 280}


def pixels_alone(tab, shapes):
    """The color of these shapes, and the pixels that have it when nothing else is drawn."""
    color, = tab.colors(shapes, "color" if ".arrow" in shapes else "fill")
    tab.show_only(shapes)
    pixels = tab.pixels_of(AROUND_CHAIN, [color])[color]
    tab.evaluate("document.adoptedStyleSheets = []")
    tab.finish_animations()
    assert len(pixels) > 20, f"{shapes} isn't painted"
    return color, pixels


def check_chain_shows(tab):
    """After a crash, nothing that's moved onto the chain hides any of its arrows or names."""
    tab.start_run()
    tab.mouse("mousePressed", "[data-name=tea]")
    tab.wait_for(".struck[data-name=tea]")
    tab.mouse("mouseReleased", "[data-name=tea]")

    def places(selector):
        return tab.evaluate(f"[...document.querySelectorAll({json.dumps(selector)})].map(e => e.getAttribute('transform'))")

    arrows, boxes = places(".arrow.needed"), places(".box.needed, .box.struck")
    assert len(arrows) == len(boxes) == 3
    parts = {place: pixels_alone(tab, f".arrow[transform='{place}'] :not(.casing)") for place in arrows}
    parts |= {place: pixels_alone(tab, f".box[transform='{place}'] .name") for place in boxes}
    colors = list({color for color, _ in parts.values()})

    color, body = pixels_alone(tab, ".sweeper .hopper")
    assert len(body & tab.pixels_of(AROUND_CHAIN, [color])[color]) > len(body) / 2, "the sweeper can't be seen"

    # Each of these is laid across every arrow's tail and head, and every box, with its copies.
    targets = [(place, f"translate({along} 7)") for place in arrows for along in (50, 85, 130)]
    targets += [(place, "") for place in boxes]
    sweeper, other_arrow = places(".sweeper")[0], places(".arrow.live")[0]
    for thing, pose in [(sweeper, "rotate(60)"), (other_arrow, "rotate(60) translate(-70 -7)"),
                        (arrows[0], "rotate(60) translate(-60 -7)")]:
        tab.evaluate(f"""window.moved = document.querySelectorAll("[transform='{thing}']"); null""")
        for place, offset in targets + [(thing, "")]:
            moved_to = thing if place == thing else f"{place} {offset} {pose}"
            tab.evaluate(f"moved.forEach(each => each.setAttribute('transform', '{moved_to}'))")

            # At a shape's edge, what's behind it can change how a level is rounded.
            painted = tab.pixels_of(AROUND_CHAIN, colors, within=2)
            for part, (color, pixels) in parts.items():
                assert part == thing or pixels <= painted[color], \
                    f"{len(pixels - painted[color])} of {len(pixels)} pixels at {part} are hidden from {moved_to}"


def strokes_of(tab, selector):
    """How many bright stretches lie along the middle of an arrow's line, and of its head, without color."""
    tab.evaluate(f"""{{
        window.sample?.removeAttribute("id")
        const arrow = document.querySelector({json.dumps(selector)})
        arrow.id = "sample"
        arrow.setAttribute("transform", "translate(0 260)")
    }}""")
    tab.show_only("#sample *")
    parts = tab.read_picture({"x": 0, "y": 0, "width": 320, "height": 568}, """
        return [".shaft", ".head"].map(name => {
          const part = sample.querySelector(name), box = part.getBBox()
          return Array.from({ length: box.width }, (_, along) => {
            const point = new DOMPoint(box.x + along, 0).matrixTransform(part.getScreenCTM())
            const at = 4 * (Math.floor(point.y) * image.width + Math.floor(point.x))
            return 0.2 * paint[at] + 0.7 * paint[at + 1] + 0.1 * paint[at + 2] > 60 ? "#" : " "
          }).join("")
        })
    """)
    return [len(part.split()) for part in parts]


def check_weak_arrows(tab):
    """In the demo on the smallest phone, a weak arrow is gray, dashed and hollow, and an ordinary one is solid."""
    tab.resize(320, 568)
    tab.visit()
    tab.hurry_clock(until=".weak")
    tab.wait_for(".weak")

    # It's gray even while it's new, when an ordinary arrow would be amber.
    new = tab.evaluate("getComputedStyle(document.querySelector('.weak .shaft')).stroke")
    assert {new} == tab.colors(".weak .head", "stroke") == tab.colors(".arrow.garbage .shaft", "stroke")
    assert name_of(new) == "gray"

    # The demo's floor is larger than a run's, so it's brought down to that size.
    tab.evaluate("document.querySelector('.stage svg').style.width = '200px'")
    dashes, edges = strokes_of(tab, ".weak")
    assert dashes >= 2 and edges == 2, f"a weak arrow has {dashes} dashes, and its head has {edges} edges"
    assert strokes_of(tab, ".arrow:not(.weak)") == [1, 1]
    tab.resize(1280, 800)


def check_room_for_cross(tab):
    """A cross is 65 from any box's middle, which has to be enough as the box lands, and after a crash."""
    tab.visit()
    tab.wait_for(".cross")
    gap = tab.evaluate("""{
        const cross = document.querySelector(".cross"), box = document.querySelector(".box")
        const matrix = box.getScreenCTM(), body = box.querySelector(".body")
        const reach = () => {
          const { left, right, top, bottom } = box.getBoundingClientRect()
          return Math.max(matrix.e - left, right - matrix.e, matrix.f - top, bottom - matrix.f) / matrix.a
        }

        // Putting the body back in its place makes it land again.
        body.parentNode.append(body)
        const [landing] = body.getAnimations(), reaches = []
        for (let time = 0; time <= 400; time += 10) {
          landing.currentTime = time
          reaches.push(reach())
        }
        box.classList.add("struck")
        65 - Math.max(...reaches, reach()) - (cross.getBBox().width + parseFloat(getComputedStyle(cross).strokeWidth)) / 2
    }""")
    assert gap > 0, f"a box reaches {-gap:.1f} into a cross"


def check_quick_count(tab):
    """However short the pause, its count has no lights fading, no blur and nothing on the move."""
    tab.start_run()
    tab.colors(".box.live .lid")
    found = tab.evaluate("""(async () => {
        for (const button of ["[aria-label=Pause]", ".pause .primary"]) {
          document.querySelector(button).click()
          await new Promise(requestAnimationFrame)
        }
        return {
          lids: [...document.querySelectorAll(".box .lid")].map(lid => getComputedStyle(lid).fill),
          moving: document.querySelector(".floor").getAnimations({ subtree: true })
            .filter(each => each.playState == "running").length,
          dialogs: document.querySelectorAll("dialog").length,
        }
    })()""")
    assert {name_of(color) for color in found["lids"]} == {"tan"}, found
    assert found["moving"] == found["dialogs"] == 0, found


run(check_colors, check_chain_shows, check_weak_arrows, check_room_for_cross, check_quick_count)
