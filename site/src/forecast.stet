// What a tool would do to a square, which is found by trying it on a copy of the leaf.
import ./folio { Folio, Refusal }
import ./gold
import ./grid { Square }
import ./tools { Tool }

pub type Forecast = unchanged | refused(Refusal) | changed(after: Folio, gain: Int)

pub fn of(folio: Folio, tool: Tool, square: Square) -> Forecast {
  // It foretells a refusal just when a press would meet one, and otherwise what the press would do.
  claim (result is :refused(_)) == (tool.objection(folio, square) is not none)
  claim match result {
    :refused(reason) => tool.objection(folio, square) == reason
    :unchanged => tool.effect(folio.plots, square) == folio.plots
    :changed(after, gain) => after.words == folio.words
      and after.plots == tool.effect(folio.plots, square)
      and gain == gold.total(after) - gold.total(folio)
  }

  against(gold.total(folio), folio, tool, square)
}

// A hint tries every move against the same gold, so it counts that only once.
fn against(leaves: Int, folio: Folio, tool: Tool, square: Square) -> Forecast {
  var after = copy folio
  tool.apply(edit after, square) catch reason { return :refused(reason) }

  // One square is enough to compare. The crown alone changes another, and it leaves its old tower
  // only as it comes to this one. The claim in `of` proves that.
  if after.plots[square] == folio.plots[square] and after.saucer == folio.saucer {
    return :unchanged
  }

  gain = gold.total(after) - leaves
  :changed(after, gain)
}

// The single move that gains the most gold, if any gains some. Of those that tie, it's the first
// that pushes the words least.
pub fn best_move(folio: Folio) -> (Tool, Square)? {
  leaves = gold.total(folio)
  var best: (Tool, Square)? = none, best_merit = (0, 0)
  for square in grid.all_squares() {
    for tool in Tool.all {
      if tool == :saucer { continue }
      :changed(after, gain) = against(leaves, folio, tool, square) else continue
      merit = (gain, -after.starts.sum(start => Int(start)))
      if merit > best_merit { (best, best_merit) = (some((tool, square)), merit) }
    }
  }

  best
}
