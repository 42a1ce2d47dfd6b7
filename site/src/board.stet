// The clear buttons that lie over the leaf, one to each square.
import ./desk
import ./geometry
import ./grid { Side, Square }
import ./hint
import ./pen
import ./pointer
import ./preview { Preview }
import ./remarks

// Tab stops at just this square, and the arrow keys go on from there.
var tab_stop: Square = 0

table side_for(key: Str) -> Side? {
  "ArrowUp"    => :north
  "ArrowRight" => :east
  "ArrowDown"  => :south
  "ArrowLeft"  => :west
  else         => none
}

fn press_key(event: KeyEvent, from: Square) {
  if not event.repeat { hint.trust_keys() }
  if hint.is_key_stale and event.key == "Enter" { event.prevent_default() }

  side = side_for(event.key) else return
  event.prevent_default()
  if grid.neighbor(from, side) is some(next) { focus_on(next) }
}

fn focus_on(square: Square) { Window.focus("square-{square}") }

// The focus goes with the sketch, so that Enter draws it.
pub fn show_hint() {
  square = hint.give() else return
  focus_on(square)
}

pub view Board() {
  <svg viewBox="0 0 {geometry.width} {geometry.height}" aria-hidden="true">
    if pen.aim is some(square) {
      <Preview folio={desk.folio} tool={pen.tool} square={square}/>
    }
  </svg>
  <div
    class="board"
    role="group"
    aria-label="The squares of the page. Use the arrow keys to move."
    on.pointerleave={pointer.stray_to(event.client_x, event.client_y)}
    on.pointerenter={pointer.come_back()}
  >
    for square in grid.all_squares() {
      <button
        id="square-{square}"
        aria-label={remarks.describe(desk.folio, square)}
        tabindex={if square == @tab_stop { 0 } else { -1 }}
        on.click={pointer.click(event, square)}
        on.pointerdown={pointer.press(event, square)}
        on.pointerenter={pointer.enter(square)}
        // A square that heard pointermove would keep a whole drag to itself.
        on.mousemove={pointer.stir(square)}
        on.pointerleave={pointer.leave(square)}
        on.focus={
          @tab_stop = square
          pen.aim_at(square)
        }
        on.blur={pen.look_away_from(square)}
        on.keydown={press_key(event, square)}
      ></button>
    }
  </div>
}
