# The Kingdom in the Margin

A bored scribe would rather draw than copy. Put vines, towers, ponds and snail roads in the squares
of a manuscript, and they join into a small country while the chronicle flows around them.

It's a web page of HTML and SVG, written in Stet. Stet's pages are experimental, and this one has
only been tried in Chromium.

    stet run --watch    # serves it, and prints the address (needs Node 22.15 or later)
    stet test --scripts # runs the tests, some of them in Chromium (the scripts need Python 3.10)
    stet prove          # proves the claims
    stet release        # writes the site to site/dist

## How to play

Pick a tool and press a square, or drag the mouse across several. Pointing at a square first shows
where the colored words would go, and what gold you'd gain or lose. The arrow keys and Enter work
too, and "How to play" lists the other keys.

Each of the five pages has three ranks to earn, and a charter. For that, crown a tower (key R) and join
gilded pictures to it. The realm has a violet line round it and a banner on each picture, so a road is
broken where the banners stop. A sworn word has the same banner in the ledger, and a page that holds
its charter has a sealed sheet on its tab.

To choose where a print falls, put down the Saucer (key M) on a bare square. The cat comes for the milk,
and leaves a print there that you can raise an island on.

Your work is kept in the browser. Its steps to undo aren't, so "Start afresh" asks first.

## The rules

- **Every word stays on the page, whole and in order,** or the picture is refused. Words keep inside
  the red lines. Pictures can go anywhere but on the great initial.
- **Gold comes from where the words lie now.** A picture earns one leaf for each colored word that
  names it and has any part in a square that shares a side with its own.
- **A picture that earns gold is seen to be gilded.** It has a gold ground and a gold seal, and its
  word has a gold line. Water may leave only a rim of the ground.
- **The cat steps only on squares that are free of pictures and writing.** She may step diagonally,
  but not across the corner of either. If you draw on her, push a word under her or block her way,
  she leaps off the page.
- **A saucer of milk brings the cat at once.** She comes in at the page's edge, or goes on from where she
  stands, and walks to it at her usual pace in the fewest steps that the rule above allows. A diagonal
  counts as one. She drinks, leaves a print and jumps down, and the saucer goes. If she's already in
  mid-leap, she comes in anew.
- **A saucer is refused where she couldn't drink it:** on a picture, a word or the initial, or where she
  has no way to it. The page says which, and any saucer that's already down stays.
- **There's one saucer at most.** A new one replaces it, so a drag leaves it on the last new square that
  takes it. If you draw in her way to it she goes round, and jumps down only if no way is left. The
  saucer goes, and leaves no print, when a picture or a word comes into its square, or when her visit
  ends before she has drunk: as she leaps clear, the page is turned or reloaded, or another tab changes
  its pictures.
- **One saucer gives one print at most, in its own square, and only once the cat has got there.** It's
  an ordinary print, and she leaves no other on her way.
- **A saucer changes no picture, no word's place and no gold, and leaves the steps to undo and redo as
  they were.** It isn't saved, and hints never offer it. Screen readers are told where it is.
- **A paw print can become an island.** An island earns from "isle" and "island", and a picture on it
  earns double. Prints take no room from the words, and a page keeps only the latest 16.
- **A page has one crown at most, always on a tower.** The Crown tool takes it from any other tower,
  moves no word, and is refused anywhere else. The knife takes the crown before its tower. A vine,
  pond or road over that tower removes it too, and an island under it doesn't. It counts as a picture
  for saving, Undo, Redo, Start afresh and other tabs, except a tab from before crowns (see Limits). A
  saved crown with no tower is dropped, as is any after the first that has one, and the pictures are kept.
- **The realm spreads from the crowned tower,** across sides and never corners: from any picture to
  another of its kind, from a road to any picture, and from a tower or water to a road. Ponds and
  islands are both water, and a square with a picture on an island is both kinds. So a vine leads only
  to vines, unless it's on an island. With no crown there's no realm.
- **A word pays tribute just when an unbroken way leads from the crown to a picture that it gilds now,
  and never pays twice.** Such a word is *sworn*. It pays the crowned tower one leaf, or two if that
  stands on an island. Words that are spelled alike count separately, and the order of drawing makes
  no difference.
- **Tribute is ordinary gold,** in ranks, previews and hints too. The seals and the ledger each add up
  to the total, which without a crown is just what the pictures earn.
- **A page holds its charter while enough words are sworn:** 6, 7, 8, 7 and 6 on pages I to V. You're
  told when you win or lose one. Each page's tab shows its present rank and whether it holds its
  charter. While all five do, a colophon gives the whole book's gold, and play goes on. Progress reads
  "6 of 6 words sworn" up to the goal, and "7 words sworn (6 needed)" past it.
- **In mid-drag, a mouse up to half a square outside the squares counts as on the nearest one.** Further
  out, the drag ends. Letting go anywhere ends it, and a press that begins outside draws nothing.
- **No stroke, Undo or Redo moves or resizes the leaf,** at any size of window and any scroll. If the
  page would get too short for its scroll, it keeps bare desk at its foot until you scroll up. A hint may
  still scroll to its square.
- **The realm and its sworn words are marked by more than color,** and screen readers are told of
  both. No mark hides a word or a seal.
- **What's said of a stroke's gold and charter is true of the whole stroke.** It compares the page now with
  the page before the press or drag, and claims no change where there's none. So does a notice of rank.
  Any refused square is told of first. If a loss has several causes, one is named, with the whole cost. A
  stroke that changes nothing clears the last one's news, unless it's the second half of a double click.
- **The cat doesn't talk over fresh news.** If news of gold or a charter is showing, and is under five
  seconds old, her remark comes after it. Otherwise hers replaces what's there.
- **Notices of rank come one at a time,** and are clear of the leaf in a window of 1280 by 800.
- **Enter, straight after a hint, does just what the hint sketched,** for just the gold that it
  promised, unless the cat has since pushed out the print that it needs. A hint, by its key or its
  button, moves the focus to its square, and the arrow keys go on from there. Asking draws nothing, even
  if Enter is held down on the button, and the sketch stays though the leaf scrolls under a resting
  mouse. But a second press there draws (see Limits). With no hint to give, the focus stays where it was.
- **Each page keeps its own steps to undo and redo,** Start afresh among them, until the tab is
  reloaded or closed. Undo and Redo act only on the open page, and drawing on one page leaves the
  other pages' steps alone.
- **Undo and Redo bring back only pictures that the open page once had,** and never wipe out what
  another tab has drawn since. When another tab changes a page's pictures, this tab forgets that
  page's steps, open or not, and keeps the rest. New prints make it forget nothing.
- **Whenever a reload would lose a picture or a print, a warning says so,** on whichever page it is. It
  can't be dismissed, covers and moves no square, and is told to screen readers. A failed save is tried
  again every ten seconds, and the warning goes once everything is saved. If this tab can't save until
  it's reloaded, the warning says so, and that reloading loses the unsaved work. There's none if all that
  failed to save is which page is open.

## Limits

- **Undo doesn't outlast a reload.** Until then every step is kept, at about 1 KB each.
- **A tab sees another's change by comparing pictures.** So if it slept through a change that was then
  taken back, it keeps that page's steps.
- **Saved pictures that don't fit aren't salvaged.** The page warns, opens without them, and replaces
  them at the next stroke. That's enough so long as the chronicle can't grow, which a test sees to.
- **The cat's steps are her paws.** Her head and tail may overhang, and a sliding word may pass over
  things on its way.
- **Two windows' cats may lose one print between them,** if they step at the same instant, since a
  browser has no lock on its storage.
- **A tab whose save has failed doesn't follow other tabs.** If one of them saves before it can try
  again, it leaves that save alone, and can't save again until it's reloaded, or all its unsaved changes
  are taken back. Pictures and prints are saved apart, so this can befall just one of them. Nor can a tab
  save once a newer version of the page has saved something that it would erase.
- **The warning of unsaved work lies over the title,** and over the tools as they scroll by. In one column
  it stays at the top of the page, and only a flag that says "Not saved" is always in sight.
- **A tab that still runs the version from before crowns drops them all when it saves,** even if it only
  turns a page. It keeps the pictures.
- **One malformed page sets aside the whole book.** Damaged prints are dropped, and go unmentioned.
- **A hint can scroll a square under the pointer,** in a small window. A second press, meant for the Hint
  button, then draws there.
- **The cat can push out the print that a hint points to,** and Enter is then refused.
- **A very quick drag joins its squares by a way that may not be straight.**
- **A drag that takes the crown to another tower and back is still a step,** which Undo spends to no effect.
- **An island may outlive its print.** Undo, a save and the first doodles can all bring one that has none.

## What's proved

For any words and any pictures:

- **Words.** Every word has a place on one line, out of the margin, after the words before it, and
  under no picture. None lies further along than it has to, so the same pictures always put the words
  in the same places.
- **Refusals.** A tool is refused just when it would draw on the initial, raise an island with no print,
  crown anything but a tower, leave no way at all to fit the words, or put the saucer where the cat
  can't stand or get to. Then it gives that reason and changes nothing. So the margin always has room,
  and the knife is never refused.
- **Tools.** A tool that isn't refused draws its picture, scrapes the top one or puts down the saucer.
  It changes no print, and no other square's picture, except that the crown leaves its old tower.
- **The crown.** There's one at most, and it's on a tower. Placing it moves no word. That it goes to the
  tower that you press is only tested.
- **The realm** is just the squares that an unbroken way leads to from the crown, by the rules above.
- **Tribute.** A word is sworn just when it gilds a picture in the realm. Then it pays one tribute, and
  otherwise none. The same pictures always give the same realm and tribute. With no crown there's
  neither, and each square has just the gold that its picture earns.
- **Charters.** A page holds one just when enough words are sworn. There's a colophon just when all the
  pages hold theirs, and its gold is the sum of theirs. That the colophon and the tabs are given each
  page's true gold and charter is only tested.
- **Gold.** The gold for each square, for each word and in all follows the rules above from the words'
  present places. The ledger adds up to the total, and the rank is the highest that the total reaches.
- **The cat** is never on a picture, the initial or a word. That holds for the square that she's
  leaving, the one that she's entering, and any corner between them. A tool makes her leap just when it
  puts a picture or a word there. She herself never changes a picture or moves a word.
- **The saucer** is never on a picture, the initial or a word. Putting it down changes no picture, no
  word's place and no gold. Drawing takes it away just when something comes into its square or makes
  the cat leap, and it goes when she does. While it's down she can leave a print only in its square,
  when she's there, and that uses it up.
- **Her route to it** is found whenever there is one. Each step is one that she may take, and no other
  route is shorter. That she sets out from the edge or from where she stands, and that she follows the
  route, are only tested.
- **Prints.** A new print goes only where she stands. There are never more than the limit, and one goes
  only if it's the oldest and there would be too many.
- **Previews** foretell what one press would give: the refusal, or the pictures and the change in gold.
- **Saves.** Once a save has been read, a page reopens with all its words. It has its saved pictures if
  they spare the initial and leave room for the words, and otherwise its first doodles. If any crown was
  saved on a tower, one stays, and dropping the others changes no picture. It has no print that wasn't
  saved, and all that were, unless there are too many or two share a square.
- **Undo and Redo.** Straight after a step is recorded, Undo gives the pictures from before it, and Redo
  then gives those from after it. Nothing that's recorded, undone or redone on one page changes another
  page's steps. When this tab checks for another's changes, it keeps all of a page's steps if the saved
  pictures are as it left them, and otherwise none. It's only tested that each press or drag records the
  right step, that longer runs of steps work, and that every save from another tab gets that check.
- **Starting afresh** happens only after a yes in a dialog.

The claims are in flow, plot, folio, realm, prowl, tools, gold, ranks, charters, forecast, book, steps
and app. The compiler also checks that a print comes only from the cat or a save, and that pictures
change only by a tool, Undo, Redo, starting afresh or opening a page (app.stet). The cat's visit does
none of those but the last (cat.stet).

**Where the proofs stop.** Most are about the page as a value (a `Folio`), and not about the screen. They
don't cover what's drawn or said, that a press reaches its tool, or writing and reading a save. They take
these as given: each word's width and what it names, which picture each tool draws, where the margin and
the initial are, the gold that each rank needs, and that the limit on prints is 16.

## What's only tested

- **The chronicle:** that each page has all of its chapter, which words name which pictures, and that
  every word's ink spells it, letter by letter.
- **The drawing.** Chromium measures the ink, pictures, gold, crown, banners, prints, saucer and the cat's
  paws against the squares that you press, on crowded pages and in windows of several widths. How
  pictures join, and where the red lines run, are read from the markup.
- **That it can be seen:** on two of the pages, the words, the pictures and uncovered prints stand out
  from the vellum, in light, dark and high-contrast themes (test/contrast.py). So does each ground,
  seal and line of gold, which has to be gold in color, on a fresh first page and on one where every
  kind of picture is gilded. In two of the themes, the crown, the banners and the realm's line stand
  out too, and leave the gold in sight. Two digits fit their seal, a tab's words fit it on a phone, and
  a printed page fits one sheet. All eight tools fit a phone.
- **That the leaf keeps still** through strokes, Undo and Redo, in about 30 windows of all three layouts,
  scrolled and not, with scrollbars that take room (test/still_leaf.py).
- **The size and shape of the page,** by comparing the rules with a plain model that has its own
  numbers (model.tests).
- **The cat's route** when there's no saucer, when she comes, that she's drawn along it, and that every
  second step leaves a print.
- **Her visit to a saucer,** by examples: that she comes at once, keeps her pace and drinks, and how the
  visit may end. So too that a saucer isn't saved or hinted at, and that screen readers are told of it.
  That it leaves the steps to undo and redo alone is also in the random sittings below.
- **Presses, undo, redo, starting afresh and turning pages,** by long random sittings against that
  model, in one tab and in two. Drags wander at random on and off every edge. Touch and keys have
  examples.
- **Saving.** After every event of every page test, the page has to match its save, and so does
  any other that has steps (the `tested claim`s in desk.stet). There are examples of reloads, damaged
  saves, full storage and two tabs at once.
  Pictures are written only when you change them or turn the page, or every ten seconds after a save
  has failed. The cat's prints are saved apart, so a cat in another window can't write over them.
- **The warning of unsaved work,** by random sittings in one tab and in two, which fill and free the
  storage and compare what's shown with what's stored. Where it lies is measured in six windows.
- **Hints:** that Enter follows the sketch, on every page and however the hint is asked for.
- **What's said:** the reason for a loss, for every losing press on five crowded pages; the gold, the
  charter and the refusals at each square of 80 random strokes, against the model; and by examples the
  cat's remarks, the notices of rank, the tabs and the colophon.
- Place names, how previews are shown, and that on every page the highest rank can be reached without
  an island, and the charter won without a new one.

Nothing checks the color of anything but the gold, that the saucer stands out, or that a letter's
strokes look like that letter.
Things are measured at rest, and not as a word slides or the cat moves between squares. Speed was only
measured by hand: on a full page with a crown, a hint took 50 to 90 ms, and a preview or a saucer
under 20.

## What's checked as it runs

A save is checked as it's read. A book with any malformed page is set aside whole, pictures that don't
fit their page are left out, and the greeting says so. It says nothing of damaged prints.

The page panics if a chapter has a letter that the hand lacks or is too long for its leaf and doodles,
or if pictures that Undo brings back no longer fit. The tests open every chapter.

## The code

It's all in site/src.

| | |
|-|-|
| The rules | grid, flow, plot, folio, realm, gold, prowl, tools, forecast, ranks, charters, places, book, steps |
| The words | texts, sketch, chronicle, remarks, and hand, which is an alphabet of pen strokes in place of a font |
| The state | desk, with stroke for a press or drag, board for the pointer, keys, saving for saves that fail, and cat for her visits, called or tempted |
| The drawing | leaf, which layers writing, vines, towers, waters, roads, regalia, gilding, tabby and preview, with help from geometry, joins and outline |
| Around the page | app, paints, ribbon, reckoning, colophon, gazetteer, help, unsaved, and scrolling, which keeps the leaf still |

It uses Stet's look, icons, tabs, dialog, toasts, shortcuts and undo. Four parts that might have
fitted were left out. The warning of unsaved work isn't a toast, which can be dismissed and may cover
squares. The tag over a square isn't a tooltip, since it has to show at once, and also
where a hint points. widgets/list_keys moves along one axis, and the squares have two. extra/zoomable
takes the drags and arrow keys that drawing needs.
