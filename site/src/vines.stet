// Vines. Every stem crosses the edge of its square at the same slant, so any two make one wave.
import ./geometry
import ./joins { Shape }
import ./plot { Plots }

pub view Vines(plots: Plots) {
  for square in joins.squares_with(plots, :vine) {
    (shape, degrees) = joins.piece(joins.sides_with(plots, square, [:vine, :tower]))
    <g data-vine={shape.name} transform="{geometry.placed(square)} rotate({degrees})">
      <Vine shape={shape} hue={joins.whim(square, 3)}/>
    </g>
  }
}

table stem(shape: Shape) -> Str {
  :lone     => "M-6 18 C-19 8 -15 -12 1 -12 C15 -12 16 8 4 9 C-4 9 -6 0 2 -1"
  :end      => "M-20 0 C-13 -7 -7 -12 1 -12 C15 -12 16 8 4 9 C-4 9 -6 0 2 -1"
  :straight => "M-20 0 C-4 -18 4 18 20 0 M-2 -1 C4 12 -8 17 -13 12 M2 1 C-4 -12 8 -17 13 -12"
  :bend     => "M-20 0 C-10 -12 4 -15 9 -6 C15 7 -10 9 0 20 M9 -6 C10 1 2 3 -2 -2"
  :fork     => "M-20 0 C-4 -18 4 18 20 0 M0 20 C-8 11 -5 4 -6 -4 M2 1 C-4 -12 8 -17 13 -12"
  :crossing => "M-20 0 C-4 -18 4 18 20 0 M0 20 C-18 4 18 -4 0 -20"
}

// Where each leaf's stalk begins, and the way that it points.
table foliage(shape: Shape) -> List<(Int, Int, Int)> {
  :lone     => [(-12, 9, 235), (-9, -8, 315), (9, -9, 45), (9, 7, 140)]
  :end      => [(-13, -6, 185), (-8, -10, 310), (9, -9, 45), (9, 7, 135), (0, 8, 215)]
  :straight => [(-12, -5, 350), (11, 5, 170), (9, -14, 150)]
  :bend     => [(-10, -8, 330), (6, -9, 35), (8, 2, 115), (-2, 11, 265), (1, 8, 135)]
  :fork     => [(-12, -5, 350), (10, 5, 170), (-5, 8, 250)]
  :crossing => [(-10, -5, 340), (5, -10, 70), (10, 5, 160), (-5, 10, 250)]
}

table bloom(shape: Shape) -> Str {
  :lone or :end => "translate(2 -1)"
  :straight     => "translate(-9 7) scale(0.9)"
  :bend         => "translate(-3 -2) scale(0.9)"
  :fork         => "translate(9 -7) scale(0.9)"
  :crossing     => "scale(1.2)"
}

pub view Vine(shape: Shape, hue: Int) {
  <g class="vine tint-{hue} wet">
    <path class="stem" d={stem(shape)}/>
    <path class="sap" d={stem(shape)}/>
    for i, (x, y, degrees) in foliage(shape) key i {
      <g transform="translate({x} {y}) rotate({degrees})"><IvyLeaf is_painted={i % 3 == 1}/></g>
    }
    <g transform={bloom(shape)}><Flower/></g>
  </g>
}

pub view IvyLeaf(is_painted: Bool = false) {
  <path
    class="ivy"
    class.painted={is_painted}
    d="M0 0 V-3 Q-3 -1 -5.5 -5.5 Q-3 -6 -3 -7.5 Q-2.5 -10 0 -12.5 Q2.5 -10 3 -7.5 Q3 -6 5.5 -5.5 Q3 -1 0 -3"
  />
  <path class="vein" d="M0 -9.5 V-4 M-3 -5 L0 -4 L3 -5"/>
}

view Flower() {
  for petal in 0..5 {
    <circle class="petal" cy="-3.4" r="2.5" transform="rotate({petal * 72})"/>
  }
  <circle class="heart" r="1.9"/>
}
