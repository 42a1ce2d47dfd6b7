// The cat's visits.
import ./book { Book }
import ./desk
import ./folio { Folio }
import ./geometry
import ./grid { Square, Stride }
import ./pen
import ./prowl
import ./remarks
import ./saves
import ./speech
import ./tabby { Saucer, Tabby }

const first_visit = 15s
const least_nap = 45s

// These two match the animations in cat.css.
const step_time = 420ms
const leap_time = 500ms

// A sip takes as long as a step.
const sips_in_saucer = 2
const blocked = "The cat finds her way blocked, and jumps down."
const milk_gone = "The cat finds the milk gone, and jumps down."

// Where she's drawn, which outlasts her place on the folio by the time that her leap takes.
var seen_at: Square? = none
var faces_west = false
var sips = 0

// Each visit is drawn anew, or she'd slide over the words from where the last one ended.
var visits = 0

tested claim if desk.folio.cat is some(stride) { @seen_at == stride.to }

task visit_now_and_then {
  await sleep(first_visit)
  loop {
    if Window.is_visible() { visit() }
    await sleep(least_nap + 1s * Random.below(30))
  }
}

// She comes at once, even if she has only just jumped down.
task smell_milk {
  run while desk.folio.saucer is not none and desk.folio.cat is none

  visit.stop()
  visit()
}

pub action visit() {
  skip if running

  // From her coming to her going, no picture is drawn or scraped. The exception is how the desk got
  // its leaf in the first place.
  claim never uses Folio.redraw except [Book.open_at]

  (@seen_at, @sips) = (none, 0)
  @visits += 1
  note = if desk.folio.saucer is not none {
    await go_for_milk()
  } else {
    await walk(prowl.plan(desk.folio, Random.below(1_000_000)))
  }

  desk.dismiss_cat()
  speech.say_after_fresh_news(note)
  await sleep(leap_time)
  @seen_at = none
}

// Turning the leaf ends her visit at once.
task leave_with_the_leaf {
  restart on desk.chapter

  visit.stop()
  @seen_at = none
}

// Returns what there is to say about how it went.
fn walk(route: List<Square>) -> Text {
  goal = route.last() else return "The cat looks for a bare square, finds none, and sulks."
  @faces_west = grid.column(goal) < grid.column(route[0])
  for i, square in route {
    if await step_to(square, is_inky: i % 2 == 1) is some(mishap) { return mishap }
    if desk.folio.saucer is not none { return await go_for_milk() }
  }

  if route.size == 1 { return "The cat has no room to walk, and jumps down." }
  "The cat has been in the ink again. Each of her prints can become an island."
}

// She finds her way again at each step, since the saucer, the pictures and the words may all move.
fn go_for_milk() -> Text {
  loop {
    goal = desk.folio.saucer else return milk_gone
    is_there = @seen_at == goal
    if is_there and @sips == sips_in_saucer {
      if not finish_milk() { return milk_gone }
      return "The cat drinks the milk, leaves a print at {remarks.place(goal).lower_ascii()}, and jumps down."
    }

    @sips = if is_there { @sips + 1 } else { 0 }
    route = prowl.shortest_route(desk.folio, goal)
    next = route.get(if @seen_at is none or is_there { 0 } else { 1 }) else return blocked
    if @seen_at is none { @faces_west = grid.column(goal) < grid.column(next) }
    if await step_to(next) is some(mishap) { return mishap }
  }
}

// Returns false unless she's at the saucer.
fn finish_milk() -> Bool {
  saves.catch_up()
  square = desk.folio.saucer else return false
  if desk.folio.cat?.to != square { return false }
  desk.leave_print()

  // The pointer is often still there, and a sketch of the next saucer would hide the print.
  if pen.tool == :saucer { pen.look_away_from(square) }
  true
}

// Returns what there is to say, if the step ends her visit.
fn step_to(square: Square, is_inky: Bool = false) -> Text? {
  saves.catch_up()
  if not desk.move_cat(Stride { from: @seen_at else square, to: square }) { return blocked }
  if is_inky { desk.leave_print() }
  turn_toward(square)
  @seen_at = square
  await sleep(step_time)
  if desk.folio.cat is none { "The cat leaps clear, deeply offended." } else { none }
}

fn turn_toward(square: Square) {
  last = @seen_at else return
  if grid.column(square) != grid.column(last) {
    @faces_west = grid.column(square) < grid.column(last)
  }
}

// She has a drawing of her own, so that the leaf needn't be painted again as she moves.
pub view Cat() {
  if @seen_at is some(square) {
    (x, y) = geometry.center(square)
    <svg viewBox="0 0 {geometry.width} {geometry.height}" aria-hidden="true">
      <g
        key={@visits}
        class="cat"
        class.leaping={desk.folio.cat is none}
        style.translate="{x}px {y}px"
      >
        <g class="body" class.west={@faces_west}>
          <Tabby is_drinking={@sips > 0 and desk.folio.cat is not none}/>
        </g>
      </g>
      if desk.folio.saucer is some(place) {
        <g key={place} data-saucer="{place}" transform={geometry.placed(place)}><Saucer/></g>
      }
    </svg>
  }
}
