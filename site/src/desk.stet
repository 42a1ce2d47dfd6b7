// The state of the scribe's desk, and everything that changes it.
import widgets/toasts
import ./chronicle { Chapter }
import ./forecast
import ./gold
import ./grid { Square }
import ./ranks
import ./remarks
import ./tools { Tool }

pub var chapter = Chapter.founding
pub var folio = Chapter.founding.opening()
pub var tool = Tool.tower

// The square that the tool is held over.
pub var aim: Square? = none

pub var remark =
  "The tower beside “tower” has earned gold. Draw another in a square beside “castle”."

pub fn pick_up(chosen: Tool) {
  @tool = chosen
  @remark = chosen.advice
}

pub fn work_on(square: Square) {
  before = gold.total(@folio)
  @tool.apply(edit @folio, square) catch reason {
    @remark = remarks.refusal(reason)
    return
  }

  after = gold.total(@folio)
  @remark = remarks.change_in_gold(after - before) else @tool.advice
  rank = ranks.rank_for(@chapter, after)
  if rank.needs(@chapter) > before {
    toasts.show("The abbot names you {rank.title}.", kind: :success)
  }
}

pub fn aim_at(square: Square?) { @aim = square }

pub fn hint() {
  (best_tool, square) = forecast.best_move(@folio) else {
    @remark =
      "No single stroke earns more. Scrape something and try another way, or wait for the cat."
    return
  }

  @tool = best_tool
  @aim = square
  @remark = "{remarks.place(square)}: try the {best_tool.label.lower_ascii()}."
}
