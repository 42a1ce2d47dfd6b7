// The state of the scribe's desk, and everything that changes it.
import ./chronicle { Chapter }
import ./grid { Square }
import ./remarks
import ./tools { Tool }

pub var chapter = Chapter.founding
pub var folio = Chapter.founding.opening()
pub var tool = Tool.tower
pub var remark = "Draw a tower beside the red word “tower”, and see what it earns."

pub fn pick_up(chosen: Tool) {
  @tool = chosen
  @remark = chosen.advice
}

pub fn work_on(square: Square) {
  @tool.apply(edit @folio, square) catch reason {
    @remark = remarks.refusal(reason)
    return
  }

  @remark = @tool.advice
}
