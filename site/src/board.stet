// The clear buttons that lie over the leaf, one to each square.
import ./desk
import ./grid { Side, Square }
import ./remarks

// Tab stops at just this square, and the arrow keys go on from there.
var tab_stop: Square = 0

table side_for(key: Str) -> Side? {
  "ArrowUp"    => :north
  "ArrowRight" => :east
  "ArrowDown"  => :south
  "ArrowLeft"  => :west
  else         => none
}

fn move_focus(event: KeyEvent, from: Square) {
  side = side_for(event.key) else return
  event.prevent_default()
  if grid.neighbor(from, side) is some(next) { Window.focus("square-{next}") }
}

pub view Board() {
  <div class="board" role="group" aria-label="The squares of the page. Use the arrow keys to move.">
    for square in grid.all_squares() {
      <button
        id="square-{square}"
        aria-label={remarks.describe(desk.folio, square)}
        tabindex={if square == @tab_stop { 0 } else { -1 }}
        on.click={desk.work_on(square)}
        on.focus={@tab_stop = square}
        on.keydown={move_focus(event, square)}
      ></button>
    }
  </div>
}
