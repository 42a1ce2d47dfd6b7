// The clear buttons that lie over the leaf, one to each square.
import browser
import page
import ./desk
import ./forecast
import ./geometry
import ./grid { Side, Square }
import ./hint
import ./pen
import ./preview { Preview }
import ./remarks

// Tab stops at just this square, and the arrow keys go on from there.
var tab_stop: Square = 0

// The squares that the mouse has been dragged through since it was last pressed.
var trail: List<Square> = []
var is_pressed = false

// Whether the mouse is off the squares in mid-drag.
var is_astray = false

// A button that's let go in another window is never reported.
task release_on_blur {
  loop {
    await Window.wait_for(["blur", "pointercancel"])
    end_drag()
  }
}

task release_anywhere {
  loop {
    await Window.wait_for(["pointerup"])

    // No click comes to a square that's let go outside it.
    if @is_astray and @trail is [square] { desk.begin_stroke(square) }
    end_drag()
  }
}

// Off the squares, the mouse may be over anything, or outside the window.
task follow_stray_mouse {
  run while @is_astray

  window.on_pointermove(event => {
    hint.trust_pointer()
    stray_to(event.client_x, event.client_y)
  })
}

fn stray_to(x: F64, y: F64) {
  if not @is_pressed { return }
  board = page.rect(".board") else return
  across = (x - board.x) / board.width * F64(grid.columns)
  down = (y - board.y) / board.height * F64(grid.rows)
  square = grid.square_near(across, down) else {
    end_drag()
    return
  }

  @is_astray = true
  enter(square)
}

fn end_drag() {
  if @is_astray and not hint.is_pointer_stale { pen.aim_at(none) }
  (@is_pressed, @is_astray) = (false, false)
}

// A finger only taps, so that it can still scroll the page.
fn press(event: PointerEvent, square: Square) {
  wake_pointer(square)
  @trail = [square]
  @is_pressed = event.button == 0 and not event.touch
}

// This hears mousemove, since a square that heard pointermove would keep a whole drag to itself.
fn wake_pointer(square: Square) {
  if not hint.is_pointer_stale { return }
  hint.trust_pointer()
  enter(square)
}

fn enter(square: Square) {
  if hint.is_pointer_stale { return }
  pen.aim_at(square)
  if not @is_pressed { return }
  last = @trail.last() else return

  // A quick mouse skips squares, which would leave gaps in a vine.
  for next in grid.way_between(last, square) {
    if @trail.size == 1 { desk.begin_stroke(last) }
    if not @trail.has(next) { desk.continue_stroke(next) }
    @trail.push(next)
  }
}

// A drag that ends where it began also counts as a click, but its work is already done.
fn click(event: PointerEvent, square: Square) {
  is_done = event.click_count > 0 and @trail.size > 1

  // The second half of a double click mustn't wipe out the first's news for nothing.
  is_idle = event.click_count > 1 and forecast.of(desk.folio, pen.tool, square) is :unchanged
  if not is_done and not is_idle { desk.begin_stroke(square) }

  // A finger has gone by now, so there's nothing to preview. But it should see why it was refused.
  if event.touch {
    is_refused = forecast.of(desk.folio, pen.tool, square) is :refused(_)
    pen.aim_at(if is_refused { square } else { none })
  }
}

table side_for(key: Str) -> Side? {
  "ArrowUp"    => :north
  "ArrowRight" => :east
  "ArrowDown"  => :south
  "ArrowLeft"  => :west
  else         => none
}

fn press_key(event: KeyEvent, from: Square) {
  if not event.repeat { hint.trust_keys() }
  if hint.is_key_stale and event.key == "Enter" { event.prevent_default() }

  side = side_for(event.key) else return
  event.prevent_default()
  if grid.neighbor(from, side) is some(next) { focus_on(next) }
}

fn focus_on(square: Square) { Window.focus("square-{square}") }

// The focus goes with the sketch, so that Enter draws it.
pub fn show_hint() {
  square = hint.give() else return
  focus_on(square)
}

pub view Board() {
  <svg viewBox="0 0 {geometry.width} {geometry.height}" aria-hidden="true">
    if pen.aim is some(square) {
      <Preview folio={desk.folio} tool={pen.tool} square={square}/>
    }
  </svg>
  <div
    class="board"
    role="group"
    aria-label="The squares of the page. Use the arrow keys to move."
    on.pointerleave={stray_to(event.client_x, event.client_y)}
    on.pointerenter={@is_astray = false}
  >
    for square in grid.all_squares() {
      <button
        id="square-{square}"
        aria-label={remarks.describe(desk.folio, square)}
        tabindex={if square == @tab_stop { 0 } else { -1 }}
        on.click={click(event, square)}
        on.pointerdown={press(event, square)}
        on.pointerenter={enter(square)}
        on.mousemove={wake_pointer(square)}
        on.pointerleave={if not hint.is_pointer_stale { pen.look_away_from(square) }}
        on.focus={
          @tab_stop = square
          pen.aim_at(square)
        }
        on.blur={pen.look_away_from(square)}
        on.keydown={press_key(event, square)}
      ></button>
    }
  </div>
}
