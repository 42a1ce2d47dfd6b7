#!/usr/bin/env python3
# Checks that the leaf keeps still as the colophon goes and comes back, in a window of 1280 by 800.
# It's a script because a page test's scrollbars take no room.
import json, time
from support import browser

# These hold all five charters, as in charters.tests. Each has the crown on its first tower.
SKETCHES = {
    "founding": """
      t............. r............. r..........trr r............r rtr..........r
      r.........vvrr r............r r...r........r r........v...r r....v...rtrrr
      rp...........r r...........tr r...........t. rt..........r. .rrrrrrrrrrrr.
    """,
    "war": """
      trtrt......... r...r......... r............. r............. r.............
      r............. rv.........vr. r...........pr r...v.t......r r..r......vrtr
      r..p.........r r....p..r....r rprp.rrtp....r ...rtt..rtttpr .....rrrr..rr.
    """,
    "damp": """
      t............. rt............ .r..t.v....... .pr........... .p..v.p..v..pr
      rp...........r r....p.......r r............r r.p.p.t.....tr r....t......t.
      rv........t.r. rr........tttr .t..........pr .rtt...prrp.p. ...rrrrr..rrr.
    """,
    "garden": """
      t............. r..........vvr r............r r.trrv.......r rrt..........r
      r......v.....r r............r r............r rtrt.......vvr r....t.t.....r
      r..........ppr rr...........r .p...........r .pr..........r ..rrrrrrrrrrrr
    """,
    "cat": """
      rrrrrrrrrrrrrr t............r t............r r............r rp...p......tr
      o............r r............r rppr....t....r r..........vrr r............r
      rr...........r r............r r............r r..........oPr rrrrrrrrrrrrrr
    """,
}

SQUARES = """() => [...document.querySelectorAll(".board button")].map(square => {
  const { x, y, width, height } = square.getBoundingClientRect()
  return [x, y, width, height]
})"""


def press(tab, name):
    tab.run("""async name => {
      [...document.querySelectorAll("button")].find(it => (it.ariaLabel ?? it.textContent).startsWith(name)).click()
      for (const _ of [1, 2]) await new Promise(requestAnimationFrame)
    }""", name)


def has_colophon(tab):
    return tab.run("() => !!document.querySelector('.colophon')")


def movements(tab, site):
    pictures = [[chapter, browser.plots_of(it, "".join(it.split()).index("t"))] for chapter, it in SKETCHES.items()]
    book = json.dumps({"bookmark": "cat", "pictures": pictures})
    tab.call("Page.enable")
    tab.call("Page.addScriptToEvaluateOnNewDocument", source=f"localStorage.kingdom = {json.dumps(book)}")
    tab.call("Emulation.setDeviceMetricsOverride", width=1280, height=800, deviceScaleFactor=1, mobile=False)
    tab.call("Page.navigate", url=site)
    while not has_colophon(tab):
        time.sleep(0.1)

    assert tab.run("() => document.documentElement.clientWidth") < 1280, "there's no scrollbar that takes room"
    press(tab, "Knife")

    # A window that's scrolled down springs back when the page gets shorter.
    for where, scroll in [("at the top", 0), ("scrolled down", 800)]:
        tab.run("y => scrollTo({ top: y, behavior: 'instant' })", scroll)
        squares = tab.run(SQUARES)
        assert len(squares) == 210
        for name, is_held in [("Row 11, column 2:", False), ("Undo", True)]:
            press(tab, name)
            assert has_colophon(tab) == is_held
            if tab.run(SQUARES) != squares:
                yield f"{where}, the leaf moves as the colophon {'comes back' if is_held else 'goes'}"


browser.check(movements)
