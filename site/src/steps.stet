// The steps that this tab can undo and redo, which each leaf keeps for itself.
import extra/undo
import ./book { Book }
import ./chronicle { Chapter }
import ./plot { Plots }

// A leaf's steps last as long as the tab, however many there are.
const no_limit = 1 << 56

// `left` is the pictures as this tab left them, which is where its steps lead back and on from.
data LeafSteps { history: undo.History<Plots> = undo.History.new(max_steps: no_limit), left: Plots }

pub type Steps { by_chapter: Map<Chapter, LeafSteps> }
  claim every _, leaf in @by_chapter { leaf.history.max_steps == no_limit }

pub fn Steps.new() -> Steps { Steps { by_chapter: Map() } }

pub fn Steps.can_undo(self, chapter: Chapter) -> Bool {
  @by_chapter.get(chapter) is some(leaf) and leaf.history.can_undo()
}

pub fn Steps.can_redo(self, chapter: Chapter) -> Bool {
  @by_chapter.get(chapter) is some(leaf) and leaf.history.can_redo()
}

spec fn differ_only_on(chapter: Chapter, before: Steps, after: Steps) -> Bool {
  every other: Chapter {
    other == chapter or identical(after.by_chapter.get(other), before.by_chapter.get(other))
  }
}

// What Undo would bring back now, and then Redo.
spec fn back_and_forth(steps: Steps, chapter: Chapter) -> (Plots?, Plots?) {
  var tried = steps
  undone = tried.undo(chapter)
  redone = tried.redo(chapter)
  (undone, redone)
}

pub fn Steps.record(edit self, chapter: Chapter, before: Plots, after: Plots) {
  claim differ_only_on(chapter, old self, self)
  claim back_and_forth(self, chapter) == (some(before), some(after))

  @extend(chapter, after)
  @by_chapter[chapter].history.record(before)
}

// Makes a further change a part of the latest step.
pub fn Steps.extend(edit self, chapter: Chapter, after: Plots) {
  claim differ_only_on(chapter, old self, self)

  @by_chapter.get_or_insert(chapter, LeafSteps { left: after }).left = after
}

// Returns the pictures to go back to, if there's a step to undo.
pub fn Steps.undo(edit self, chapter: Chapter) -> Plots? {
  claim differ_only_on(chapter, old self, self)

  edit leaf = try @by_chapter.get(chapter)
  if leaf.history.undo(edit leaf.left) { leaf.left } else { none }
}

pub fn Steps.redo(edit self, chapter: Chapter) -> Plots? {
  claim differ_only_on(chapter, old self, self)

  edit leaf = try @by_chapter.get(chapter)
  if leaf.history.redo(edit leaf.left) { leaf.left } else { none }
}

// A step replaces all of a leaf's pictures, so it would wipe out whatever another tab has drawn.
pub fn Steps.forget_changed(edit self, book: Book) {
  claim every chapter: Chapter {
    match (old @by_chapter).get(chapter) {
      some(leaf) if leaf.left == book.pictures.get(chapter) =>
        identical(@by_chapter.get(chapter), some(leaf))
      else => not @can_undo(chapter) and not @can_redo(chapter)
    }
  }

  @by_chapter.retain((chapter, leaf) => leaf.left == book.pictures.get(chapter))
}

// Whether every leaf that has steps is still as this tab left it.
pub fn Steps.lead_from(self, book: Book) -> Bool {
  @by_chapter.all((chapter, leaf) => leaf.left == book.pictures.get(chapter))
}
