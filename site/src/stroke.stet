// A stroke may cross many squares, but it's undone as one step, and told of as one change.
import ./chronicle { Chapter }
import ./folio { Folio, Refusal }
import ./gold
import ./grid { Square }
import ./plot { Plots }
import ./ranks { Rank }
import ./remarks
import ./steps { Steps }
import ./tools { Tool }

pub data Stroke {
  chapter: Chapter,
  before: Folio,
  is_recorded: Bool = false,
  refusals: Set<Refusal> = Set(),
  saucer: Square? = none,
}

// Returns whether there's anything new to tell.
pub fn Stroke.press(edit self, tool: Tool, edit folio: Folio, square: Square) -> Bool {
  plots = copy folio.plots
  tool.apply(edit folio, square) catch reason {
    @refusals.add(reason)
    return true
  }

  if tool == :saucer { @saucer = square }
  tool == :saucer or folio.plots != plots
}

// A stroke's first change is a step to undo, and its later ones become part of that step.
pub fn Stroke.record(edit self, edit steps: Steps, now: Plots) {
  if @is_recorded {
    steps.extend(@chapter, now)
  } else {
    steps.record(@chapter, @before.plots, now)
  }

  @is_recorded = true
}

// What there is to say besides gold and charters.
pub fn Stroke.notes(self) -> List<Text> {
  var notes = List<Text>()
  for reason in @refusals { notes.push(remarks.refusal(reason)) }
  if @saucer is some(square) {
    notes.push("{remarks.place(square)}: a saucer of milk. Here comes the cat.")
  }

  notes
}

// The higher rank, if any, that the stroke has earned by bringing the leaf to this.
pub fn Stroke.promotion(self, now: Folio) -> Rank? {
  rank = ranks.rank_for(@chapter, gold.total(now))
  if rank.needs(@chapter) > gold.total(@before) { rank } else { none }
}
