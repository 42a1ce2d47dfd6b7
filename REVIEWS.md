# Reviews

Everything below is settled. Both bugs are mended, and the program changed for questions 1, 5 and 6.
README.md gives the other five as limits.

## 2027-01-08, at ff632fb

Squares are (row, column), from 1. Everything here was seen in the built site, in Chromium.

**Tried.** About 2,500 random presses, drags, hints, saucers, undos, turns and reloads, by real mouse and
key events while the cat walked, against a separate model of the words, gold, realm and steps. They
always agreed, her route to a saucer was the shortest in each of about 100 visits, and she was never on a
word or a picture. By hand: touch, ten window sizes, high contrast, keys behind a dialog, pressing
twice, two tabs, the Back button, a tab of an old version, and full, blocked, cut and damaged storage.

### Bug

**A drag that loses gold can be announced as a gain, or with part of its cost.** The gold itself is right.

- Input: in a new book, on page II, draw a vine at (7, 2) and a tower at (11, 2). The gold is 2. Take the
  Pond, and drag from (6, 5) to (6, 6).
- Right answer: the gold falls to 1, so the page should tell of a loss of 1. A drag is one stroke, which
  one Undo takes back, and README.md says that what's said of a loss is true, "with the whole cost".
- What it did: the gold fell to 1, and the page said "That earns 1 leaf of gold."
- From the same two pictures, drag the Knife from (7, 2) to (11, 2) instead. The gold falls from 2 to 0,
  and the page says "That takes away a gilded picture, and costs 1 leaf of gold."

### For the owner to decide

The first three are at or near limits that README.md names.

1. **Should a tab that can't save keep saying so?** Fill the storage, draw in tab A, make room, and
   within ten seconds turn a page in tab B. Tab A never saves again. Once its notice is dismissed, later
   strokes bring no new one, and a reload loses them all. The notice doesn't return while storage stays
   full, either. And a print whose save failed isn't tried again after ten seconds, as pictures are.
2. **May an old tab wipe out every charter?** A tab from before crowns needn't draw. Just turning a page
   there took all five crowns, the five charters and the colophon. The new tab said only "This page was
   changed in another tab."
3. **Should one damaged page cost all five?** With one square missing from page II's save, page I's
   pictures were gone too. The page says so, and keeps the old text in storage, where a player can't get
   at it. Damaged prints are dropped with no word.
4. **Should a second press of Hint be able to draw?** In a small window the hint scrolls the leaf to where
   the button was. At 800 by 600, on a fresh page II, click Hint and click again 0.6 s later without
   moving: a road is drawn at (11, 7), though the hint was for (3, 7). Two taps do the like on a phone
   that's held sideways. A quick double click is safe, and Undo mends it.
5. **May the cat talk over other news?** Her remark as she leaves replaces whatever is there. "Page II
   has lost its charter" lasted 0.4 s, when the crown was scraped as she drank.

Two other limits are as README.md says, and do little harm. Two windows' cats that were timed to drink at
the same instant lost 5 prints in 8 tries, and a crown that's dragged away and back costs an empty Undo.

## 2027-01-08, a second look, at 226de44

The code hasn't changed, so the findings above still stand. This too was all seen in the built site, in
Chromium. Sizes are those of the window's inside.

**Tried.** Whether the leaf keeps still, in eleven sizes of window, scrolled and not. The ticket's cases 1
to 7. The previews and the list of places, over 1,300 random presses. Hints, followed to the end on
every page. Four idle hours on a fast clock, in which the cat took 6,300 lawful steps and memory stayed
level. By hand: a stylus, keys in mid-drag and after the focus is lost, the tree that a screen reader
gets, large type, printing on three papers, a crowded margin's ornament, and a processor six times
slower (a hint took 0.6 s).

### Bug

**In a short window the leaf can jump in mid-drag, and the drag then scrapes or draws over pictures that
the player never aimed at.** One Undo brings them back, if it comes before a reload.

- Input: at 1366 by 650, which is about what a laptop of 1366 by 768 shows, hold all five charters, with
  the pictures of test/still_leaf.py. On page V, where the gold is 12, scroll to the bottom, as you would
  to reach "How to play". Take the Knife, and drag slowly one square to the left, from (11, 2) to (11, 1).
- Right answer: those two squares are scraped and the gold is 10, as happens at 1280 by 800. The ticket
  asks for a still leaf only at that size, but at no size should a level drag of one square scrape a column.
- What it did: as the colophon went, the leaf dropped 236 px under the mouse. Nine squares were scraped,
  (11, 2) and all of (4, 1) to (11, 1), and the gold fell to 7. The Vine draws over the same nine.
- At 1280 by 690, about what a *screen* of 1280 by 800 shows, seven squares go. So they do at 1280 by 704,
  but at 1280 by 705 the answer is right.
- A smaller jump needs no colophon. At 1366 by 650, with only page V's pictures, scroll to the bottom and
  scrape the crown at (2, 1). The leaf drops 16 px, which is nearly half a square.

### For the owner to decide

6. **Should a drag go on after it slips off the squares?** On page II, drag a road along row 1, and stray
   2 px above the row at column 5, with the button still down. Only columns 1 to 4 get a road, though the
   mouse comes straight back and goes on to column 14. Roads to a charter often run along the edge.
7. **Should a quick drag follow a straight line?** On page II, one move of the mouse from (12, 4) to
   (15, 10) draws along row 12 as far as (12, 8), and only then goes down. The line between the two ends
   crosses neither (12, 7) nor (12, 8).
8. **May the cat spoil a hint?** On page III, have 16 prints, the oldest at (9, 2), under a crowned tower.
   Call the cat, and press H: "Row 9, column 2: try the island." A second later her new print has pushed
   that one out, the sketch turns to "no print", and Enter is refused. README.md says that Enter, straight
   after a hint, does what it sketched.

One more limit that README.md names does little harm: at 1024 by 768 a notice of rank covers (15, 10) to
(15, 14) while it lasts.
