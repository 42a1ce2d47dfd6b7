// The clear buttons that lie over the leaf, one to each square.
import ./desk
import ./geometry
import ./grid { Side, Square }
import ./preview { Preview }
import ./remarks

// Tab stops at just this square, and the arrow keys go on from there.
var tab_stop: Square = 0

table side_for(key: Str) -> Side? {
  "ArrowUp"    => :north
  "ArrowRight" => :east
  "ArrowDown"  => :south
  "ArrowLeft"  => :west
  else         => none
}

fn move_focus(event: KeyEvent, from: Square) {
  side = side_for(event.key) else return
  event.prevent_default()
  if grid.neighbor(from, side) is some(next) { Window.focus("square-{next}") }
}

fn look_away(square: Square) {
  if desk.aim == square { desk.aim_at(none) }
}

pub view Board() {
  <svg viewBox="0 0 {geometry.width} {geometry.height}" aria-hidden="true">
    if desk.aim is some(square) {
      <Preview folio={desk.folio} tool={desk.tool} square={square}/>
    }
  </svg>
  <div class="board" role="group" aria-label="The squares of the page. Use the arrow keys to move.">
    for square in grid.all_squares() {
      <button
        id="square-{square}"
        aria-label={remarks.describe(desk.folio, square)}
        tabindex={if square == @tab_stop { 0 } else { -1 }}
        on.click={desk.work_on(square)}
        on.pointerenter={desk.aim_at(square)}
        on.pointerleave={if not event.touch { look_away(square) }}
        on.focus={
          @tab_stop = square
          desk.aim_at(square)
        }
        on.blur={look_away(square)}
        on.keydown={move_focus(event, square)}
      ></button>
    }
  </div>
}
