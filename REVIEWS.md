# Reviews

## 2027-01-08, at ff632fb

Squares are (row, column), from 1. Everything here was seen in the built site, in Chromium.

**Tried.** About 2,500 random presses, drags, hints, saucers, undos, turns and reloads, by real mouse and
key events while the cat walked, against a separate model of the words, gold, realm and steps. They
always agreed, her route to a saucer was the shortest in each of about 100 visits, and she was never on a
word or a picture. By hand: touch, ten window sizes, high contrast, keys behind a dialog, pressing
twice, two tabs, the Back button, a tab of an old version, and full, blocked, cut and damaged storage.

### Bug

**A drag that loses gold can be announced as a gain, or with part of its cost.** The gold itself is right.

- Input: in a new book, on page II, draw a vine at (7, 2) and a tower at (11, 2). The gold is 2. Take the
  Pond, and drag from (6, 5) to (6, 6).
- Right answer: the gold falls to 1, so the page should tell of a loss of 1. A drag is one stroke, which
  one Undo takes back, and README.md says that what's said of a loss is true, "with the whole cost".
- What it did: the gold fell to 1, and the page said "That earns 1 leaf of gold."
- From the same two pictures, drag the Knife from (7, 2) to (11, 2) instead. The gold falls from 2 to 0,
  and the page says "That takes away a gilded picture, and costs 1 leaf of gold."

### For the owner to decide

The first three are at or near limits that README.md names.

1. **Should a tab that can't save keep saying so?** Fill the storage, draw in tab A, make room, and
   within ten seconds turn a page in tab B. Tab A never saves again. Once its notice is dismissed, later
   strokes bring no new one, and a reload loses them all. The notice doesn't return while storage stays
   full, either. And a print whose save failed isn't tried again after ten seconds, as pictures are.
2. **May an old tab wipe out every charter?** A tab from before crowns needn't draw. Just turning a page
   there took all five crowns, the five charters and the colophon. The new tab said only "This page was
   changed in another tab."
3. **Should one damaged page cost all five?** With one square missing from page II's save, page I's
   pictures were gone too. The page says so, and keeps the old text in storage, where a player can't get
   at it. Damaged prints are dropped with no word.
4. **Should a second press of Hint be able to draw?** In a small window the hint scrolls the leaf to where
   the button was. At 800 by 600, on a fresh page II, click Hint and click again 0.6 s later without
   moving: a road is drawn at (11, 7), though the hint was for (3, 7). Two taps do the like on a phone
   that's held sideways. A quick double click is safe, and Undo mends it.
5. **May the cat talk over other news?** Her remark as she leaves replaces whatever is there. "Page II
   has lost its charter" lasted 0.4 s, when the crown was scraped as she drank.

Two other limits are as README.md says, and do little harm. Two windows' cats that were timed to drink at
the same instant lost 5 prints in 8 tries, and a crown that's dragged away and back costs an empty Undo.
