// The tool that's in hand, and where it's held.
import ./grid { Square }
import ./speech
import ./tools { Tool }

pub var tool = Tool.tower

// The square that the tool is held over, which shows a preview.
pub var aim: Square? = none

pub fn pick_up(chosen: Tool) {
  @tool = chosen
  speech.say(chosen.advice)
}

pub fn hold_over(chosen: Tool, square: Square) { (@tool, @aim) = (chosen, some(square)) }

pub fn aim_at(square: Square?) { @aim = square }

pub fn look_away_from(square: Square) {
  if @aim == square { @aim = none }
}
