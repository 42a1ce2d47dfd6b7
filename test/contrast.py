#!/usr/bin/env python3
# Checks that what's on the leaf can be seen, by photographing the built site with and without it.
# It's a script because a page test can neither read an SVG's pixels nor turn on high contrast.
from support import books, browser

THEMES = {
    "light": {"prefers-color-scheme": "light"},
    "dark": {"prefers-color-scheme": "dark"},
    "light high contrast": {"prefers-color-scheme": "light", "forced-colors": "active"},
    "dark high contrast": {"prefers-color-scheme": "dark", "forced-colors": "active"},
}
THINGS = {
    "founding": [".word", ".initial", ".print", ".vine", ".tower", ".road"],
    "damp": [".word", ".bank", ".water", "[data-island]"],
}

# WCAG's least contrast for large text and for graphics.
LEAST_CONTRAST = 3

# Gold is nearly as light as vellum, so it has to stand out by its color. This is how much of each
# part's box has to turn gold when it's shown. Water may leave only a rim of the ground.
LEAST_GOLD = {".ground": 0.2, ".seal": 0.15, ".underline": 0.15}
LEAST_GOLD_BY_WATER = {**LEAST_GOLD, ".ground": 0.02}

# On this first page every kind of picture earns gold, on an island and off. It's written as in
# sketch.stet, so a capital letter stands on an island, and "o" is a bare one.
KINGDOM = """
  .............. ........v..... ........v..... ..t.......rR.. .T.......r..r.
  ..ttt.....rr.. .............. .....tttv..V.. .........vv.v. ...r...t......
  .r..rpp....... ..rrP......... .....p........ .........poop. .........pppp.
"""
# The same page, with roads in the margin that join most of it to the tower on the island.
REALM = """
  .............. ........v..... ........v..... ..t.......rR.. rT.......r..rr
  rrttt.....rr.r r............r r....tttv..Vrr r........vv.vr r..r...t.....r
  rr..rpp......r rrrrP........r r....p.......r r....r...poopr rrrrrrrrrppppr
"""

# Gives each match's name, the greatest contrast between the two photographs within its box, and the
# share of that box that's gold in just the first.
MEASURE = """async (selector, shown, hidden) => {
  const [before, after] = await Promise.all([shown, hidden].map(async png => {
    const image = await createImageBitmap(new Blob([Uint8Array.from(atob(png), c => c.charCodeAt(0))]))
    const canvas = new OffscreenCanvas(image.width, image.height).getContext("2d")
    canvas.drawImage(image, 0, 0)
    return canvas
  }))
  const linear = value => value <= 10 ? value / 3294 : ((value / 255 + 0.055) / 1.055) ** 2.4
  const light = (pixels, i) =>
    0.2126 * linear(pixels[i]) + 0.7152 * linear(pixels[i + 1]) + 0.0722 * linear(pixels[i + 2]) + 0.05
  // It's bright, it's far richer than vellum, and its hue lies between orange and lemon.
  const isGold = (pixels, i) => {
    const [red, green, blue] = pixels.subarray(i, i + 3), hue = 60 * (green - blue) / (red - blue)
    return red >= 180 && red - blue >= 100 && hue >= 38 && hue <= 52
  }

  return [...document.querySelectorAll(selector)].map(thing => {
    // A word's box would take in its neighbors, so only its first half square is looked at.
    // Any other box leaves out the outline, so it's widened.
    const { a: scale, e: left, f: top } = thing.getScreenCTM()
    const { x, y, width, height } = thing.getBoundingClientRect()
    const box = thing.matches(".word") ? [left, top, 20 * scale, 40 * scale] : [x - 3, y - 3, width + 6, height + 6]
    const [one, other] = [before, after].map(it => it.getImageData(...box).data)
    let best = 1, gilt = 0
    for (let i = 0; i < one.length; i += 4) {
      const ratio = light(one, i) / light(other, i)
      best = Math.max(best, ratio, 1 / ratio)
      if (isGold(one, i) && !isGold(other, i)) gilt += 1
    }
    return [thing.dataset.word ?? selector, best, gilt / (one.length / 4)]
  })
}"""


def photograph(tab, selector, visibility):
    tab.run("(all, how) => document.querySelectorAll(all).forEach(it => it.style.visibility = how)", selector, visibility)
    return tab.call("Page.captureScreenshot", optimizeForSpeed=True)["data"]


def open_leaf(tab, site, chapter, sketch=None, crown=None):
    pictures = {chapter: books.plots_of(sketch, crown)} if sketch else {}
    books.open_book(tab, site, chapter, pictures, prints={chapter: [books.at(1, 8), books.at(8, 14)]})


def missing_gold(tab, least_gold, pictures, words):
    for part, count in {".ground": pictures, ".seal": pictures, ".underline": words}.items():
        # Each part is shown alone, so that it can't borrow another's gold.
        hidden, shown = photograph(tab, ", ".join(least_gold), "hidden"), photograph(tab, part, "")
        shares = [gold for _, _, gold in tab.run(MEASURE, part, shown, hidden)]
        if len(shares) != count:
            yield f"there are {len(shares)} of {part}, and not {count}"
        elif min(shares) < least_gold[part]:
            yield f"{part} is {min(shares):.0%} gold"


def faint_things(tab, site):
    tab.call("Page.enable")
    # Long timers never fire, so that the cat can't add a print between two photographs.
    no_naps = "{ const soon = setTimeout; setTimeout = (run, wait, ...rest) => wait > 5000 ? 0 : soon(run, wait, ...rest) }"
    tab.call("Page.addScriptToEvaluateOnNewDocument", source=no_naps)
    tab.resize(860, 900)
    for theme, features in THEMES.items():
        still = {**features, "prefers-reduced-motion": "reduce"}
        tab.call("Emulation.setEmulatedMedia", features=[{"name": name, "value": value} for name, value in still.items()])
        for chapter, kinds in THINGS.items():
            open_leaf(tab, site, chapter)
            selectors = [f".pictures {kind}" for kind in kinds]
            assert tab.run("all => all.every(it => document.querySelector(it))", selectors), f"{chapter} lacks one of {kinds}"
            everything = ", ".join(selectors)
            hidden, shown = photograph(tab, everything, "hidden"), photograph(tab, everything, "")
            for selector in selectors:
                for name, contrast, _ in tab.run(MEASURE, selector, shown, hidden):
                    if contrast < LEAST_CONTRAST:
                        yield f"{theme}, {chapter}: {name} has a contrast of {contrast:.1f}"

        open_leaf(tab, site, "founding")
        for fault in missing_gold(tab, LEAST_GOLD, pictures=1, words=1):
            yield f"{theme}, a fresh leaf: {fault}"
        open_leaf(tab, site, "founding", KINGDOM)
        for fault in missing_gold(tab, LEAST_GOLD_BY_WATER, pictures=31, words=9):
            yield f"{theme}, a full leaf: {fault}"

        # The realm is tried in the two themes that differ most, to keep this script under a minute.
        if theme not in ("light", "dark high contrast"):
            continue
        open_leaf(tab, site, "founding", REALM, crown=books.at(5, 2))
        for selector in [".pictures .crown", ".pictures .banner", ".frontier"]:
            hidden, shown = photograph(tab, selector, "hidden"), photograph(tab, selector, "")
            contrast = min(contrast for _, contrast, _ in tab.run(MEASURE, selector, shown, hidden))
            if contrast < LEAST_CONTRAST:
                yield f"{theme}, a realm: {selector} has a contrast of {contrast:.1f}"
        for fault in missing_gold(tab, LEAST_GOLD_BY_WATER, pictures=31, words=9):
            yield f"{theme}, a realm: {fault}"


browser.check(faint_things)
