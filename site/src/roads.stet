// Snail roads, which run up to the gates of towers and out over the water on planks.
import ./geometry
import ./grid { Square }
import ./joins { Shape }
import ./plot { Plots }

pub view Roads(plots: Plots) {
  for square in joins.squares_with(plots, :road) { <JoinedRoad plots={plots} square={square}/> }
}

view JoinedRoad(plots: Plots, square: Square) {
  live piece = joins.piece(joins.sides_with(plots, square, [:road, :tower, :pond, :island]))
  live onward = joins.sides_with(plots, square, [:road])

  <g data-road={@piece.0.name} transform={geometry.placed(square)}>
    <g transform="rotate({@piece.1})"><Road shape={@piece.0}/></g>
    for side in joins.sides_with(plots, square, [:tower, :pond, :island]) {
      if not @onward.has(side) { <g transform={joins.turned_to(side)}><Planks/></g> }
    }
    if @piece.0 is :lone | :end or joins.whim(square, 5) < 2 {
      <g transform="scale({1 - 2 * joins.whim(square, 2)} 1)">
        <Snail breed={joins.whim(square, 3)}/>
      </g>
    }
  </g>
}

table course(shape: Shape) -> Str {
  :lone     => "M-17 8 C-6 -2 6 14 17 4"
  :end      => "M-20 0 C-12 0 -10 3 -3 3 M8 2 A5 5 0 1 0 8 2.1 Z"
  :straight => "M-20 0 C-10 0 -9 4 0 4 S10 0 20 0"
  :bend     => "M-20 0 C-4 0 0 4 0 20"
  :fork     => "M-20 0 H20 M-20 0 Q0 0 0 20 Q0 0 20 0"
  :crossing => "M-20 0 H20 M0 -20 V20"
}

pub view Road(shape: Shape) {
  <g class="road wet">
    <path class="verge" d={course(shape)}/>
    <path class="curb" d={course(shape)}/>
    <path class="paving" d={course(shape)}/>
    <path class="slime" d={course(shape)}/>
  </g>
}

// They reach the middle of the next square, so roads on both banks make a bridge.
view Planks() {
  <path
    class="planks"
    d="M-19 -5.5 H-40 V5.5 H-19 Z m-3.5 0 v11 m-3.5 0 v-11 m-3.5 0 v11 m-3.5 0 v-11 m-3.5 0 v11"
  />
}

// One breed of the three is a knight, and carries a lance.
pub view Snail(breed: Int) {
  <g class="snail breed-{breed}">
    <path class="foot" d="M-13 4 Q-6 0 3 0 Q5 -1 5.5 -5 Q8 -9 10.5 -5.5 Q11.5 4 5 4.5 Z"/>
    <path class="horns" d="M7 -7 L6 -12.5 M9.5 -6.5 L12.5 -11.5"/>
    <path class="eyes" d="M6 -12.5 h0 M12.5 -11.5 h0"/>
    <circle class="whorl" cx="-3" cy="-5" r="7"/>
    <path class="spiral" d="M1 0 C5 -6 0 -11 -4 -9.7 C-9 -8 -8 -1.5 -3.5 -2 C0 -2.5 -1 -7.5 -4 -6"/>
    if breed == 0 {
      <path class="horns" d="M0 3 L19 -4"/>
      <path class="helm" d="M5 -5 Q7.5 -12 11.2 -5.6 Z M14 -2.2 L18 -3.6 L15.5 1.5 Z"/>
    }
  </g>
}
