// Hears the mouse and fingers, on the squares and off them. drag.stet decides what they draw.
import browser
import page
import ./desk
import ./drag { Drag, Move }
import ./forecast
import ./grid { Square }
import ./hint
import ./pen

var drag = Drag.idle

fn follow(move: Move) {
  was_astray = @drag.is_astray()
  (next, marks) = @drag.after(move)
  @drag = next
  for mark in marks {
    match mark {
      :begin(square) => desk.begin_stroke(square)
      :extend(square) => desk.continue_stroke(square)
    }
  }

  // A drag that ends off the squares leaves the pen over none.
  if was_astray and move is :let_go | :break_off and not hint.is_pointer_stale { pen.aim_at(none) }
}

task hear_release {
  loop {
    await Window.wait_for(["pointerup"])
    follow(:let_go)
  }
}

// A button that's let go in another window is never reported, and nor is a canceled pointer's.
task hear_interruption {
  loop {
    await Window.wait_for(["blur", "pointercancel"])
    follow(:break_off)
  }
}

// Off the squares, the mouse may be over anything, or outside the window.
task hear_stray_mouse {
  run while @drag.is_astray()

  window.on_pointermove(event => {
    hint.trust_pointer()
    stray_to(event.client_x, event.client_y)
  })
}

pub fn stray_to(x: F64, y: F64) {
  if not @drag.is_down() { return }
  board = page.rect(".board") else return
  across = (x - board.x) / board.width * F64(grid.columns)
  down = (y - board.y) / board.height * F64(grid.rows)
  if grid.square_near(across, down) is some(square) {
    follow(:stray)
    enter(square)
  } else {
    follow(:break_off)
  }
}

pub fn come_back() { follow(:come_back) }

pub fn press(event: PointerEvent, square: Square) {
  stir(square)
  follow(if event.button == 0 and not event.touch { :press_left(square) } else { :press_other })
}

// The pointer has really moved, so a hint no longer holds the pen.
pub fn stir(square: Square) {
  if not hint.is_pointer_stale { return }
  hint.trust_pointer()
  enter(square)
}

pub fn enter(square: Square) {
  if hint.is_pointer_stale { return }
  pen.aim_at(square)
  follow(:reach(square))
}

pub fn leave(square: Square) {
  if not hint.is_pointer_stale { pen.look_away_from(square) }
}

pub fn click(event: PointerEvent, square: Square) {
  // The second half of a double click mustn't wipe out the first's news for nothing.
  is_idle = event.click_count > 1 and forecast.of(desk.folio, pen.tool, square) is :unchanged
  if event.click_count == 0 { follow(:key(square)) } else if not is_idle { follow(:click(square)) }

  // A finger has gone by now, so there's nothing to preview. But it should see why it was refused.
  if event.touch {
    is_refused = forecast.of(desk.folio, pen.tool, square) is :refused(_)
    pen.aim_at(if is_refused { square } else { none })
  }
}
