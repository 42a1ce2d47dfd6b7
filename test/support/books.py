# Stores a book as the page would, and opens it, for the scripts in test/.
import json, pathlib

FEATURES = {"v": "vine", "t": "tower", "p": "pond", "r": "road"}

# The page tests read this too. Each of its paragraphs is a chapter's name, and then a sketch.
CHARTERED = pathlib.Path(__file__).parents[2] / "site/src/support/chartered.txt"
SKETCHES = dict(paragraph.split("\n", 1) for paragraph in CHARTERED.read_text().split("\n\n"))


def at(row, column):
    """A square's number. Rows and columns count from 1, as the page names them."""
    return (row - 1) * 14 + column - 1


def plots_of(sketch, crown=None):
    """A page's pictures as they're saved, from a sketch that's written as in sketch.stet."""
    plots = [{"feature": FEATURES.get(it.lower()), "is_island": it in "oVTPR"} for it in "".join(sketch.split())]
    if crown is not None:
        plots[crown]["is_crowned"] = True
    return plots


def chartered(chapter):
    """Pictures that win the chapter's charter, with the crown on their first tower."""
    sketch = "".join(SKETCHES[chapter].split())
    return plots_of(sketch, crown=sketch.index("t"))


def open_book(tab, site, bookmark, pictures={}, prints={}):
    """Replaces whatever is stored. The pictures and the prints are given by chapter."""
    # A picture shares the site's storage, and has no page that could write to it meanwhile.
    tab.visit(f"{site}/paw.svg", "svg")
    saves = {"kingdom": {"bookmark": bookmark, "pictures": list(pictures.items())}, "tracks": {"prints": list(prints.items())}}
    tab.run("saves => { Object.assign(localStorage, saves) }", {key: json.dumps(it) for key, it in saves.items()})
    reload(tab, site)


def reload(tab, site):
    tab.visit(site, ".board")
