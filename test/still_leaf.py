#!/usr/bin/env python3
# Checks that the leaf keeps still under the pen.
# It's a script because a page test's scrollbars take no room.
import random
from support import books, browser

SQUARES = """() => [...document.querySelectorAll(".board button")].map(square => {
  const { x, y, width, height } = square.getBoundingClientRect()
  return [x, y, width, height]
})"""


def open_last_page(tab, site, width, height, chartered=books.SKETCHES):
    """Opens page V, with the knife in hand."""
    tab.resize(width, height)
    books.open_book(tab, site, "cat", pictures={chapter: books.chartered(chapter) for chapter in chartered})
    tab.press("Knife")


def undo_by_key(tab):
    for kind in ["keyDown", "keyUp"]:
        tab.call("Input.dispatchKeyEvent", type=kind, key="z", code="KeyZ", modifiers=2)
    tab.settle()


def scroll(tab, share):
    tab.run("share => scrollTo(0, share * (document.documentElement.scrollHeight - innerHeight))", share)
    tab.settle()


def gold(tab):
    return int(tab.run("() => document.querySelector('.total').textContent"))


def page_height(tab):
    return tab.run("() => document.documentElement.scrollHeight")


def has_colophon(tab):
    return tab.run("() => !!document.querySelector('.colophon')")


def blank_squares(tab):
    return set(tab.run("() => [...document.querySelectorAll('.board [aria-label$=blank]')].map(it => it.ariaLabel)"))


def drag_that_ends_the_colophon(tab, site):
    for width, height, share in [(1366, 650, 1), (1280, 690, 1), (1280, 704, 1), (1280, 800, 1), (1280, 800, 0)]:
        open_last_page(tab, site, width, height)
        assert tab.run("() => document.documentElement.clientWidth") < width, "there's no scrollbar that takes room"
        scroll(tab, share)
        where, squares, blanks = f"at {width} by {height}", tab.run(SQUARES), blank_squares(tab)
        left, top, side, _ = squares[10 * 14 + 1]
        for kind, across in [("mousePressed", 0), *[("mouseMoved", it / 4) for it in range(1, 5)], ("mouseReleased", 1)]:
            tab.mouse(kind, left + side * (0.5 - across), top + side / 2)
            if tab.run(SQUARES) != squares:
                yield f"{where}, the leaf has moved at {kind}, {across} of the way"

        scraped = sorted(blank_squares(tab) - blanks)
        if (scraped, gold(tab), has_colophon(tab)) != (["Row 11, column 1: blank", "Row 11, column 2: blank"], 10, False):
            yield f"{where}, the drag leaves {gold(tab)} gold, and {scraped}"
        undo_by_key(tab)
        assert blank_squares(tab) == blanks and has_colophon(tab)
        if tab.run(SQUARES) != squares:
            yield f"{where}, the leaf isn't where it was after Undo"


def scraping_the_crown(tab, site):
    open_last_page(tab, site, 1366, 650, chartered=["cat"])
    scroll(tab, 1)
    squares = tab.run(SQUARES)
    tab.press("Row 2, column 1:")
    assert gold(tab) == 6
    if tab.run(SQUARES) != squares:
        yield "with no colophon, the leaf moves as the crown is scraped"


def bare_desk(tab, site):
    open_last_page(tab, site, 1366, 650)
    scroll(tab, 1)
    with_colophon = page_height(tab)
    tab.press("Row 11, column 2:")
    assert not has_colophon(tab)
    if page_height(tab) != with_colophon:
        yield f"the page was {with_colophon} px tall, and is {page_height(tab)} once the colophon has gone"

    scroll(tab, 0)
    at_the_top = page_height(tab)
    books.reload(tab, site)
    if not at_the_top == page_height(tab) < with_colophon:
        yield f"scrolled back to the top, the page is {at_the_top} px tall, and {page_height(tab)} after a reload"


# Between them these change all that lies beside or below the leaf: the colophon, the ledger, the list
# of places, and the length of the remark. The third is refused.
STROKES = [("Knife", 11, 2), ("Knife", 2, 1), ("Vine", 2, 3), ("Vine", 4, 3), ("Pond", 13, 7), ("Crown", 5, 13)]


def strokes_in_any_window(tab, site):
    rng = random.Random(0)
    # There are two widths for each of the three layouts.
    for width in [rng.randint(*span) for span in [(320, 480), (481, 864), (865, 1040), (1041, 1216), (1217, 1500), (1501, 2600)]]:
        open_last_page(tab, site, width, 800)
        whole = page_height(tab)
        # In the last, the page only just scrolls, so its scrollbar may go.
        for height, share in [(rng.randint(280, 700), 1), (rng.randint(280, 700), rng.random()), (rng.randint(701, 1200), 1), (whole - 5, 0)]:
            open_last_page(tab, site, width, height)
            scroll(tab, share)
            squares = tab.run(SQUARES)
            names = [name for tool, row, column in rng.sample(STROKES, 3) for name in [tool, f"Row {row}, column {column}:"]]
            for name in ["Row 11, column 2:", *names, "Undo", "Undo", "Redo", "Undo", "Undo", "Undo"]:
                tab.press(name)
                if tab.run(SQUARES) != squares:
                    yield f"at {width} by {height}, scrolled {share:.0%} of the way, the leaf moves at {name}"
                    break


def movements(tab, site):
    yield from drag_that_ends_the_colophon(tab, site)
    yield from scraping_the_crown(tab, site)
    yield from bare_desk(tab, site)
    yield from strokes_in_any_window(tab, site)


browser.check(movements)
