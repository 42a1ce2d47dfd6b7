// The cat's visits.
import ./book { Book }
import ./desk
import ./folio { Folio }
import ./geometry
import ./grid { Square, Stride }
import ./prowl
import ./tabby { Tabby }

const first_visit = 15s
const least_nap = 45s

// These two match the animations in cat.css.
const step_time = 420ms
const leap_time = 500ms

// Where she's drawn, which outlasts her place on the folio by the time that her leap takes.
var seen_at: Square? = none
var faces_west = false

tested claim if desk.folio.cat is some(stride) { @seen_at == stride.to }

task visit_now_and_then {
  await sleep(first_visit)
  loop {
    if Window.is_visible() { cross() }
    await sleep(least_nap + 1s * Random.below(30))
  }
}

pub action cross() {
  skip if running

  // From her coming to her going, no picture is drawn or scraped. The exception is how the desk got
  // its leaf in the first place.
  claim never uses Folio.redraw except [Book.open_at]

  desk.see_cat_off(await walk(prowl.plan(desk.folio, Random.below(1_000_000))))
  await sleep(leap_time)
  @seen_at = none
}

// Turning the leaf ends her visit at once.
task leave_with_the_leaf {
  restart on desk.chapter

  cross.stop()
  @seen_at = none
}

// Returns what there is to say about how it went.
fn walk(route: List<Square>) -> Text {
  goal = route.last() else return "The cat looks for a bare square, finds none, and sulks."
  @faces_west = grid.column(goal) < grid.column(route[0])
  for i, square in route {
    if not desk.step_cat(Stride { from: @seen_at else square, to: square }, i % 2 == 1) {
      return "The cat finds her way blocked, and jumps down."
    }

    turn_toward(square)
    @seen_at = square
    await sleep(step_time)
    if desk.folio.cat is none { return "The cat leaps clear, deeply offended." }
  }

  if route.size == 1 { return "The cat has no room to walk, and jumps down." }
  "The cat has been in the ink again. Each of her prints can become an island."
}

fn turn_toward(square: Square) {
  last = @seen_at else return
  if grid.column(square) != grid.column(last) {
    @faces_west = grid.column(square) < grid.column(last)
  }
}

// She has a drawing of her own, so that the leaf needn't be painted again as she moves.
pub view Cat() {
  if @seen_at is some(square) {
    (x, y) = geometry.center(square)
    <svg viewBox="0 0 {geometry.width} {geometry.height}" aria-hidden="true">
      <g class="cat" class.leaping={desk.folio.cat is none} style.translate="{x}px {y}px">
        <g class="body" class.west={@faces_west}><Tabby/></g>
      </g>
    </svg>
  }
}
