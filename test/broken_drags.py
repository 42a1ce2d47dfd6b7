#!/usr/bin/env python3
# Checks that only the left button drags, and only while the window has the focus.
# It's a script because a page test can neither hold the right button nor take the focus away.
from support import books, browser

MIDDLE = """square => {
  const { x, y, width, height } = document.getElementById(`square-${square}`).getBoundingClientRect()
  return [x + width / 2, y + height / 2]
}"""


def mouse_in_first_row(tab, button, *events):
    for kind, column in events:
        tab.mouse(kind, *tab.run(MIDDLE, books.at(1, column)), button)


def vines(tab):
    return tab.run("() => [...document.querySelectorAll(`.board [aria-label*='a vine']`)].map(it => it.ariaLabel)")


def wrong_vines(tab, site):
    tab.resize(1280, 800)
    books.open_book(tab, site, "war")
    tab.press("Vine")
    mouse_in_first_row(tab, "right", ("mousePressed", 1), ("mouseMoved", 2), ("mouseMoved", 4), ("mouseReleased", 4))
    if vines(tab):
        yield f"a drag with the right button leaves {vines(tab)}"

    mouse_in_first_row(tab, "left", ("mousePressed", 1), ("mouseMoved", 2))
    # A headless window never loses the focus by itself.
    tab.run("() => dispatchEvent(new Event('blur'))")
    mouse_in_first_row(tab, "left", ("mouseMoved", 3), ("mouseMoved", 4), ("mouseReleased", 4))
    if vines(tab) != ["Row 1, column 1: a vine", "Row 1, column 2: a vine"]:
        yield f"a drag that loses the focus in column 2 leaves {vines(tab)}"


browser.check(wrong_vines)
