// Towers. One above another makes a taller tower, and two side by side are joined by a wall.
import ./geometry
import ./grid { Side, Square }
import ./joins
import ./plot { Plots }
import ./vines { IvyLeaf }

pub view Towers(plots: Plots) {
  for square in joins.squares_with(plots, :tower) {
    <g data-tower="" transform={geometry.placed(square)}>
      <g
        transform={if plots[square].is_island { "translate(0 -2) scale(0.72)" } else { "scale(1)" }}
      >
        <Tower joined={masonry(plots, square)} fashion={joins.whim(square, 4)}/>
      </g>
      for side in joins.sides_with(plots, square, [:vine]) {
        <g transform={joins.turned_to(side)}><Creeper/></g>
      }
    </g>
  }
}

// The sides on which the stonework goes on. A tower on an island stands alone.
fn masonry(plots: Plots, square: Square) -> List<Side> {
  if plots[square].is_island { return [] }
  Side.all.filter(side => {
    grid.neighbor(square, side) is some(other)
      and plots[other].shows(:tower)
      and not plots[other].is_island
  })
}

pub view Tower(joined: [Side], fashion: Int) {
  live top = if joined.has(:north) { -20.5 } else { -3.0 }
  live bottom = if joined.has(:south) { 20 } else { 18 }

  <g class="tower fashion-{fashion} wet">
    if joined.has(:east) { <Wall is_aloft={joined.has(:south)}/> }
    if joined.has(:west) {
      <g transform="scale(-1 1)"><Wall is_aloft={joined.has(:south)}/></g>
    }
    <path class="shaft" d="M-9 {@top} V{@bottom} H9 V{@top}"/>
    <path class="shade" d="M4.5 {@top} V{@bottom} H9 V{@top}"/>
    <path d="M-9 {@top} V{@bottom} M9 {@top} V{@bottom}"/>
    <path class="mortar" d="M-9 5 h4 v3 h-4 M9 3 h-4 M9 9 h-3.5 v3 h3.5 M-9 13 h3"/>
    if joined.has(:north) { <Gallery/> } else { <Roof fashion={fashion}/> }
    if joined.has(:south) {
      <path class="window" d="M-2 14 V8 Q0 4.5 2 8 V14 Z"/>
    } else {
      <path class="door" d="M-4 18 V11 Q0 4 4 11 V18 Z M0 8 V18"/>
      <path class="turf" d="M-15 19.5 Q-11 14 -5 18 H5 Q11 14 15 19.5 Z"/>
    }
  </g>
}

// Half of a wall, which above the ground floor is half of an arch.
view Wall(is_aloft: Bool) {
  live foot = if is_aloft { "V9 Q11 9 9 17" } else { "V18 H9" }

  <path class="wall" d="M9 4 h3 v-3 h3 v3 h3 v-3 h2 {@foot} Z"/>
}

view Gallery() {
  <path class="window" d="M-5 -7 V-13 Q-3 -17 -1 -13 V-7 Z M1 -7 V-13 Q3 -17 5 -13 V-7 Z"/>
  <path class="parapet" d="M-10.5 -3 h21 v2.5 h-21 Z"/>
}

table roof_outline(fashion: Int) -> Str {
  0 or 1 => "M-10 -5 Q-3 -10 0 -18 Q3 -10 10 -5 Z"
  2      => "M-8 -5 C-12 -14 -2 -13 0 -18 C2 -13 12 -14 8 -5 Z"
  else   => "M-11 -5 L-8 -15 L-5 -7 L0 -18 L5 -7 L8 -15 L11 -5 Z"
}

view Roof(fashion: Int) {
  <path class="pennant" d="M0 -16 V-22 Q4 -23 9 -20 Q4 -20 0 -18"/>
  <path class="roof" d={roof_outline(fashion)}/>
  <path class="gleam" d="M-1 -13 L-3 -8.5"/>
  <path
    class="parapet"
    d="M-9 1 L-11.2 -2 V-6.5 h3.2 v2.5 h3.2 v-2.5 h3.2 v2.5 h3.2 v-2.5 h3.2 v2.5 h3.2 v-2.5 h3.2 V-2 L9 1 Z"
  />
}

// The end of a neighboring vine, which has taken hold of the stones.
view Creeper() {
  <path class="creeper" d="M-20 0 Q-15 -6 -11 -2 T-5 1"/>
  <g transform="translate(-14 -4) rotate(10) scale(0.7)"><IvyLeaf/></g>
  <g transform="translate(-10 -1) rotate(200) scale(0.7)"><IvyLeaf/></g>
  <g transform="translate(-6 1) rotate(80) scale(0.6)"><IvyLeaf/></g>
}
