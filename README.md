# The Kingdom in the Margin

A bored scribe would rather draw than copy. Put vines, towers, ponds and snail roads in the squares
of a manuscript, and they join into a small country while the chronicle flows around them.

It's a web page of HTML and SVG, written in Stet. Stet's pages are experimental, and this one has
only been tried in Chromium.

    stet run --watch    # serves it, and prints the address (needs Node 22.15 or later)
    stet test           # runs the tests, some of them in Chromium
    stet prove          # proves the claims
    stet release        # writes the site to site/dist

## How to play

Pick a tool and press a square, or drag the mouse across several. Pointing at a square first shows
where the colored words would go, and what gold you'd gain or lose. The arrow keys and Enter work
too, and "How to play" lists the other keys.

Each of the five pages has three ranks to earn. Your work is kept in the browser. Undo goes back as
far as when you last opened that page.

## The rules

- **Every word stays on the page, whole and in order,** or the picture is refused. Words keep inside
  the red lines. Pictures can go anywhere but on the great initial.
- **Gold comes from where the words lie now.** A picture earns one leaf for each colored word that
  names it and has any part in a square that shares a side with its own.
- **The cat steps only on squares that are free of pictures and writing.** She may step diagonally.
  If you draw on her, push a word under her or block her way, she leaps off the page.
- **A paw print can become an island.** An island earns from "isle" and "island", and a picture on it
  earns double. Prints take no room from the words, and a page keeps only the latest 16.

## What's proved

For any words and any pictures:

- Every word has a place on one line, inside the red lines, after the words before it, and under no
  picture.
- A picture that's refused changes nothing, and one that's accepted changes no other square's picture.
- A set of pictures that spares the initial is refused only if there's no way at all to fit the
  words. The margin always has room, and scraping is never refused.
- The gold for each square, and the total, follow the rules above from the words' present places.
- The cat never stands on a picture, the initial or any part of a word, and her steps and prints move
  none of them.
- Drawing raises an island only where there's a print. (Two pages open with islands of their own.)

The claims are in flow.stet, folio.stet and gold.stet.

## What's only tested

- That the words are the chronicle's, that their letters fit the widths they're given, and which
  words name which pictures.
- That the page draws the words, the pictures, the gold and the cat where the rules have put them,
  and how pictures join.
- The cat's route, when she comes, and that she leaves prints.
- The gold for each word, ranks, previews, hints and place names, and that the highest rank can be
  reached on every page without an island.
- Dragging, keys, undo, saving, damaged saves and two tabs at once.

## The code

It's all in site/src.

| | |
|-|-|
| The rules | grid, flow, plot, folio, gold, prowl, tools, forecast, ranks, places, book |
| The words | texts, sketch, chronicle, remarks, and hand, which is an alphabet of pen strokes in place of a font |
| The state | desk, with board for the pointer, keys, and cat for her visits |
| The drawing | leaf, which layers writing, vines, towers, waters, roads, gilding, tabby and preview, with help from geometry, joins and outline |
| Around the page | app, paints, reckoning, gazetteer, help |

It uses Stet's look, icons, tabs, dialog, toasts, shortcuts and undo. Three parts that might have
fitted were left out. The tag over a square isn't a tooltip, since it has to show at once, and also
where a hint points. widgets/list_keys moves along one axis, and the squares have two. extra/zoomable
takes the drags and arrow keys that drawing needs.
