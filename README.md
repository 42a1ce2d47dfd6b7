# The Kingdom in the Margin

This is a small drawing game about a bored scribe. You put vines, towers, ponds and snail roads in
the squares of a manuscript, and they join into a country while the chronicle flows around them. A
picture earns gold beside a word that names it, but each picture pushes the later words along. Now
and then a cat crosses, and leaves prints that can become islands.

## Running it

It's a web page of HTML and SVG, written in Stet. Stet's pages are experimental, and this one has
only been tried in Chromium.

    stet run --watch    # serves it, and prints the address (needs Node 22.15 or later)
    stet test --scripts # runs the tests, many of them in Chromium (the scripts need Python 3.10)
    stet prove          # proves the claims
    stet release        # writes the site to site/dist

## Playing

The book has five pages, each of 15 rows and 14 columns. A square is given as (row, column), from 1.
Four words have a special meaning here.

- A **leaf** of gold is the unit of your score. "The leaf" by itself is the page that you draw on.
- A **stroke** is one press or one drag of a tool, however many squares it crosses.
- A picture is **gilded** while it earns gold from a word beside it.
- A word is **sworn** while it gilds a picture that's joined to your crowned tower.

Pick a tool and press a square, or drag the mouse across several. Pointing at a square first shows
where the colored words would go, and what gold you'd gain or lose. The arrow keys and Enter work
too, and "How to play" lists the other keys.

A new book opens at page I, with 1 leaf of gold. Try these moves in order.

| Move | Gold | The page says |
|-|-|-|
| Put a Tower at (8, 8), just after "castle". | 2 | That earns 1 leaf of gold. |
| Put a Snail road at (6, 2), beside "snails". | 3 | That earns 1 leaf of gold. |
| Put the Crown on the tower at (3, 13), so that "tower" is sworn. | 4 | That earns 1 leaf of gold. |
| Put a Vine at (4, 3), which pushes the words along. | 1 | That parts a picture from its word, and costs 3 leaves of gold. |
| Press Undo. | 4 | Undone. |
| Put the Saucer at (1, 9). | 4 | Row 1, column 9: a saucer of milk. Here comes the cat. |
| Wait for her to drink. | 4 | The cat drinks the milk, leaves a print at row 1, column 9, and jumps down. |

You can now raise an Island on that print. The cat also comes uncalled, first after 15 seconds, and
has remarks of her own.

Gold earns you three ranks on each page, and enough sworn words win its charter. Your work is kept
in the browser.

## The rules

### Words

Every word stays on the page, whole and in order, or the picture is refused. Words keep inside the
red lines. Pictures can go anywhere but on the great initial.

### Gold

Gold comes from where the words lie now. A picture earns one leaf for each colored word that names
it and has any part in a square that shares a side with its own. An island earns from "isle" and
"island", and a picture on it earns double.

A gilded picture has a gold ground and a gold seal, and its word has a gold line. Water may leave
only a rim of the ground. The seals add up to the total, and so does the ledger of words beside the
leaf.

### The crown and its realm

A page has one crown at most, always on a tower. The Crown tool takes it from any other tower, moves
no word, and is refused anywhere else. The knife takes the crown before its tower. A vine, pond or
road over that tower removes the crown too, but an island under it doesn't. The crown counts as a
picture for saving, Undo, Redo, Start afresh and other tabs.

The realm spreads from the crowned tower across sides, and never across corners. It goes from any
picture to another of its kind, from a road to any picture, and from a tower or water to a road.
Ponds and islands are both water, and a square with a picture on an island is both kinds. So a vine
leads only to vines, unless it's on an island. With no crown there's no realm.

The realm has a violet line round it and a banner on each picture, so a road is broken where the
banners stop. A sworn word has the same banner in the ledger. No mark relies on color alone or hides
a word or a seal, and screen readers are told of both the realm and the sworn words.

### Tribute and charters

A word is sworn just when it gilds a picture in the realm. It then pays the crowned tower one leaf
of tribute, or two if that tower stands on an island, and it never pays twice. Words that are
spelled alike count separately, and the order of drawing makes no difference. Tribute is ordinary
gold, so it counts in ranks, previews and hints. Without a crown, the total is just what the
pictures earn.

A page holds its charter while enough words are sworn: 6, 7, 8, 7 and 6 on pages I to V. You're told
when you win or lose one. Progress reads "6 of 6 words sworn" up to the goal, and "7 words sworn (6
needed)" past it. Each page's tab shows its present rank, and a sealed sheet if it holds its
charter. While all five do, a closing note called the colophon gives the whole book's gold, and play
goes on.

### The cat

The cat steps only on squares that are free of pictures and writing. She may step diagonally, but
not across the corner of either. If you draw on her, push a word under her or block her way, she
leaps off the page. Her prints take no room from the words, and a page keeps only the latest 16. An
island can be raised only on a print.

**A saucer of milk gives you one print, in the square that you choose.** It's refused on a picture,
a word or the initial, and where the cat has no way to it. The page says which, and any saucer
that's already down stays. Otherwise the new one replaces it, so a drag leaves it on the last new
square that takes it.

She comes at once, from where she stands or else from the page's edge. If she's in mid-leap, she
comes in anew. She walks at her usual pace by the fewest steps, where a diagonal counts as one, and
leaves no print on the way. If you draw in her way she goes round, and jumps down only if no way is
left. Once she's there she drinks, leaves an ordinary print and jumps down, and the saucer goes.

The saucer goes without a print if a picture or a word comes into its square, or if her visit ends
before she has drunk. That happens when she leaps clear, when the page is turned or reloaded, and
when another tab changes its pictures. A saucer changes no picture, no word's place, no gold and no
step to undo or redo. It isn't saved, hints never offer it, and screen readers are told where it is.

### Drags and hints

In mid-drag, a mouse up to half a square outside the squares counts as on the nearest one. Further
out, the drag ends. Letting go anywhere ends it too, and a press that begins outside draws nothing.

No stroke, Undo or Redo moves or resizes the leaf, at any size of window and any scroll. If the page
would get too short for its scroll, it keeps bare desk at its foot until you scroll up.

A hint, by its key or its button, sketches a move and puts the focus on its square, which it may
scroll to. Enter then does just what was sketched, for just the gold that was promised, and the
arrow keys go on from there. Asking draws nothing, even if Enter is held down on the button, and the
sketch stays though the leaf scrolls under a resting mouse. With no hint to give, the focus stays
where it was.

### What the page says

What's said of a stroke's gold, charter and rank is true of the whole stroke. It compares the page
now with the page before the stroke, and claims no change where there's none. Any refused square is
told of first. If a loss has several causes, one is named, with the whole cost. A stroke that
changes nothing clears the last one's news, unless it's the second half of a double click.

The cat's remark replaces whatever is showing, but comes after news of gold or a charter that's
under five seconds old. Notices of rank come one at a time, and are clear of the leaf in a window of
1280 by 800.

### Undo

Each page keeps its own steps to undo and redo, Start afresh among them, until the tab is reloaded
or closed. Since they last no longer, Start afresh asks first. Undo and Redo act only on the open
page, and bring back only pictures that it once had. Drawing on one page leaves the other pages'
steps alone. When another tab changes a page's pictures, this tab forgets just that page's steps,
whether it's open or not, so they never wipe out the other's work. New prints make it forget
nothing.

### Saving

Pictures are written only when you change them or turn the page, or every ten seconds after a save
has failed. The cat's prints are saved apart, so a cat in another window can't write over a picture.
A saved crown with no tower is dropped, as is any after the first that has one, and the pictures are
kept.

Whenever a reload would lose a picture or a print, on any page, a warning says so. It can't be
dismissed, it covers and moves no square, and screen readers are told of it. A failed save is tried
again every ten seconds, and the warning goes once everything is saved. If this tab can't save until
it's reloaded, the warning says so, and that reloading loses the unsaved work. There's no warning if
all that failed to save is which page is open.

## Limits

**Drawing and hints**

- A very quick drag joins its squares by a way that may not be straight.
- In a small window, a hint can scroll a square under the pointer. A second press that's meant for
  the Hint button then draws there.
- The cat can push out the print that a hint points to, and Enter is then refused.
- An island may outlive its print. Undo, a save and the first doodles can all bring one that has
  none.

**The screen**

- The cat's steps are her paws. Her head and tail may overhang, and a sliding word may pass over
  things on its way.
- A long remark can run below a short window. At 1366 by 650, scrolled to the top, one of more than
  four lines does.
- The warning of unsaved work lies over the title, and over the tools as they scroll by. In one
  column it stays at the top of the page, and only a flag that says "Not saved" is always in sight.

**Undo**

- Undo doesn't outlast a reload. Until then every step is kept, at about 1 KB each.
- A drag that takes the crown to another tower and back is still a step, which Undo spends to no
  effect.
- A tab sees another's change by comparing pictures. So if it slept through a change that was then
  taken back, it keeps that page's steps.

**Damaged saves**

- One malformed page sets aside the whole book. Damaged prints are dropped, and go unmentioned.
- Saved pictures that don't fit aren't salvaged. The page warns, opens without them, and replaces
  them at the next stroke. That's enough so long as the chronicle can't grow, which a test sees to.

**Several tabs**

- Two windows' cats may lose one print between them if they step at the same instant, since a
  browser has no lock on its storage.
- A tab whose save has failed doesn't follow other tabs. If one of them saves before it can try
  again, it leaves that save alone. It then can't save until it's reloaded, or until all its unsaved
  changes are taken back. This can befall just the pictures, or just the prints.
- A tab can't save once a newer version of the page has saved something that it would erase.
- If another tab writes a damaged save while storage is full, the warning may wrongly ask for a
  reload.
- A tab that still runs the version from before crowns drops them all when it saves, even if it only
  turns a page. It keeps the pictures.

## What's proved

These hold for any words and any pictures.

- **Words** each have a place on one line, in order, out of the margin and under no picture. None
  lies further along than it has to, so the same pictures always put the words in the same places.
- **A tool is refused** just when it would draw on the initial, raise an island with no print, crown
  anything but a tower, leave no way to fit the words, or put the saucer where the cat can't stand
  or get to. Then it gives that reason and changes nothing. Otherwise it does its job, and changes
  no print and no other square's picture, except that the crown leaves its old tower. A preview
  foretells the refusal, or the pictures and the change in gold.
- **Gold, the realm, tribute and charters** follow the rules above, from where the words lie now.
  The ledger adds up to the total, and the rank is the highest that the total reaches. There's one
  crown at most, it's on a tower, and placing it moves no word. There's a colophon just when all the
  pages hold their charters, and its gold is the sum of theirs.
- **The cat** is never on a picture, the initial or a word, even at a corner that she cuts. A tool
  makes her leap just when it puts one there, and she never changes a picture or moves a word. A new
  print goes only where she stands, and only the oldest goes, when there would be too many.
- **The saucer** is always on a bare square, and changes no picture, no word's place and no gold.
  Drawing takes it away just when something comes into its square or makes the cat leap. While it's
  down she can leave a print only there, and that uses it up. A shortest lawful route to it is found
  whenever there is one.
- **Undo,** straight after a step is recorded, gives the pictures from before it, and Redo then
  gives those from after it. No page's steps change another's. A check for another tab's changes
  keeps all of a page's steps if its saved pictures are as this tab left them, and otherwise none.
  Starting afresh needs a yes.
- **A save,** once it's been read, reopens a page with all its words. The page has its saved
  pictures if they spare the initial and leave room, and otherwise its first doodles. If any crown
  was saved on a tower, one stays. It has no print that wasn't saved, and all that were, unless
  there are too many or two share a square.

The compiler also checks that a print comes only from the cat or a save, and that pictures change
only by a tool, Undo, Redo, starting afresh or opening a page. Of those, the cat's visit can only
open a page.

Most of the proofs are about a page as a value, called a `Folio`. They don't cover what's drawn or
said, that a press reaches its tool, or writing and reading a save. They take as given each word's
width and what it names, which picture each tool draws, where the margin and the initial are, the
gold that each rank needs, and the limit of 16 prints.

## What's only tested

- **Playing.** Long random sittings, in one tab and in two, are compared with a plain model that has
  its own numbers for the page. They check that the crown goes to the tower that you press, that
  each stroke records the right step, that long runs of Undo work, and that every save from another
  tab is noticed. Drags wander at random, and hints are followed on every page. Touch, keys, place
  names and the moves above have examples.
- **The chronicle.** Each page has all of its chapter, the right words name each picture, and the
  ink spells them. Every highest rank can be reached without an island, and every charter won
  without a new one.
- **The cat's visits.** Examples check when she comes, where she sets out from, that she follows her
  route, that every second step of a crossing leaves a print, and each way that a visit to a saucer
  may end.
- **What's said and shown.** The reason for a loss is checked for every losing press on five crowded
  pages, and the news at each square of 80 random strokes. Examples check the other remarks, the
  previews, the notices of rank, and that the tabs and the colophon are given each page's true gold
  and charter.
- **Saving.** The open page has to match its save after every event of every page test. There are
  examples of reloads and of old and damaged saves. Random sittings fill and free the storage, and
  compare the warning with what's stored.
- **The screen.** Chromium measures the ink, the pictures and the cat against the squares, at
  several widths. The page has to fit a phone and one printed sheet, and the leaf has to keep still
  in about 30 windows. On two pages, the words, pictures and gold have to stand out in light, dark
  and high-contrast themes, and the realm's marks in two of those.

Nothing checks the color of anything but the gold, that the saucer stands out, or that a letter
looks like that letter. Things are measured at rest, and not as they move. Speed was only measured
by hand: on a full page with a crown, a hint took 50 to 90 ms, and a preview or a saucer under 20.

As it runs, the page checks each save that it reads, and the greeting says if pictures were left
out. It panics if a chapter doesn't fit its page or has a letter that the scribe's hand lacks, or if
pictures that Undo brings back no longer fit. The tests open every chapter.

## The code

It's all in site/src.

| Part | Modules |
|-|-|
| The rules, with their claims | grid, flow, plot, folio, realm, gold, prowl, tools, forecast, ranks, charters, places, book, steps, stroke and drag |
| The words | texts, sketch, chronicle, remarks, and hand, which is an alphabet in place of a font |
| The state | desk has the open leaf and its steps, pen the tool in hand, speech what's being said, and cat her visits. saves keeps the book in the browser, and saving watches for saves that fail. |
| The input | board has the squares, and pointer, keys and hint act on them. |
| The drawing | leaf layers writing, vines, towers, waters, roads, regalia, gilding, tabby and preview, with help from geometry, joins and outline. |
| Around the leaf | app, paints, ribbon, reckoning, colophon, gazetteer, help, unsaved, and scrolling, which keeps the leaf still |

A test is filed under the rule that it checks, as in undo.tests, saucer.tests or touch.tests. The
tests' helpers and the plain model are in site/src/support, and there `at(row, column)` names a
square. The scripts in test/ check what a page test can't.

The page uses Stet's look, icons, tabs, dialog, toasts, shortcuts and undo. Four parts that might
have fitted were left out. The warning of unsaved work isn't a toast, which can be dismissed and may
cover squares. The tag over a square isn't a tooltip, since it has to show at once, and also where a
hint points. widgets/list_keys moves along one axis, and the squares have two. extra/zoomable takes
the drags and arrow keys that drawing needs.
