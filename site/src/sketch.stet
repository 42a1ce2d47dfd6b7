// A page's pictures as text, with a letter for each square. A capital letter stands on an island,
// and "o" is an island with nothing on it.
import ./grid
import ./plot { Plot, Plots }

table plot_for(letter: u8) -> Plot? {
  '.'  => Plot {}
  'v'  => Plot { feature: :vine }
  't'  => Plot { feature: :tower }
  'p'  => Plot { feature: :pond }
  'r'  => Plot { feature: :road }
  'o'  => Plot { is_island: true }
  'V'  => Plot { feature: :vine, is_island: true }
  'T'  => Plot { feature: :tower, is_island: true }
  'P'  => Plot { feature: :pond, is_island: true }
  'R'  => Plot { feature: :road, is_island: true }
  else => none
}

// Anything that isn't one of those letters, such as a line break, is passed over.
pub fn read(sketch: Str) -> Plots {
  plots = sketch.bytes.filter_map(letter => plot_for(letter))
  if plots.size != grid.square_count { panic("a sketch needs a letter for every square") }
  plots
}
