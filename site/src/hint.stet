// A hint picks up a tool, and holds it over the square where it would earn the most.
import ./desk
import ./forecast
import ./grid { Square }
import ./pen
import ./remarks
import ./saves
import ./speech

// A hint moves the focus, which can bring a square under a resting mouse, or under an Enter that's
// still held. Neither was meant for that square, so each is ignored until it's used anew.
pub var is_pointer_stale = false
pub var is_key_stale = false

pub fn trust_pointer() { @is_pointer_stale = false }

pub fn trust_keys() { @is_key_stale = false }

// Returns the square that it points to, if there's a hint to give.
pub fn give() -> Square? {
  saves.catch_up()
  (tool, square) = forecast.best_move(desk.folio) else {
    speech.say(
      "No single stroke earns more. Scrape something and try another way, or wait for the cat."
    )
    return none
  }

  pen.hold_over(tool, square)
  speech.say("{remarks.place(square)}: try the {tool.label.lower_ascii()}.")
  (@is_pointer_stale, @is_key_stale) = (true, true)
  square
}
