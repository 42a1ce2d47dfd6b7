// Traces the outline of a set of squares, as an SVG path.
import ./geometry
import ./grid { Side, Square }
import ./joins

// How an outline goes on at the end of an edge, as it runs clockwise.
type Turn = outside_corner | onward | inside_corner

data Edge { square: Square, side: Side }

fn clockwise(side: Side, quarter_turns: Int) -> Side { Side.all[(Int(side) + quarter_turns) % 4] }

fn neighbor_among(squares: [Square], square: Square, side: Side) -> Square? {
  other = try grid.neighbor(square, side)
  if squares.has(other) { other } else { none }
}

fn Edge.next(self, squares: [Square]) -> (Turn, Edge) {
  forward = clockwise(@side, 1)
  ahead = neighbor_among(squares, @square, forward)
    else return (:outside_corner, Edge { square: @square, side: forward })
  diagonal =
    neighbor_among(squares, ahead, @side) else return (:onward, Edge { square: ahead, side: @side })
  (:inside_corner, Edge { square: diagonal, side: clockwise(@side, 3) })
}

// There's a ring of edges round each patch of squares, and one round each hole in a patch.
fn rings(squares: [Square]) -> List<List<(Edge, Turn)>> {
  var found = List<List<(Edge, Turn)>>(), seen = Set<Edge>()
  for square in squares {
    for side in Side.all {
      if neighbor_among(squares, square, side) is not none { continue }
      var ring = List<(Edge, Turn)>(), edge = Edge { square, side }
      while not seen.has(edge) {
        seen.add(edge)
        (turn, next) = edge.next(squares)
        ring.push((edge, turn))
        edge = next
      }

      if not ring.is_empty() { found.push(ring) }
    }
  }

  found
}

// A point that's measured from the middle of the square, out toward this edge and then along it.
fn Edge.point(self, out: Int, along: Int) -> (Int, Int) {
  (x, y) = geometry.center(@square)
  (x + @side.across * out - @side.down * along, y + @side.down * out + @side.across * along)
}

fn shore_points(edge: Edge, turn: Turn) -> List<(Int, Int)> {
  wobble = (joins.whim(edge.square, 7) + Int(edge.side)) % 3
  corner = match turn {
    :outside_corner => edge.point(14 + wobble, 15)
    :onward => edge.point(13 + wobble, 20)
    :inside_corner => edge.point(18, 22)
  }

  [edge.point(19 + wobble, 0), corner]
}

// A rounded outline that wanders a little, as a bank does.
pub fn shore(squares: [Square]) -> Text {
  rings(squares)
    .map(ring => curve(ring.flat_map(((edge, turn)) => shore_points(edge, turn))))
    .join(" ")
}

// A ruled outline that runs inside the squares, clear of the words and of any rim of gold.
pub fn frontier(squares: [Square]) -> Text {
  rings(squares)
    .map(ring => "M{ring.filter_map(((edge, turn)) => frontier_post(edge, turn)).join(" L")} Z")
    .join(" ")
}

fn frontier_post(edge: Edge, turn: Turn) -> Text? {
  if turn == :onward { return none }
  (x, y) = edge.point(18, if turn == :outside_corner { 18 } else { 22 })
  "{x} {y}"
}

fn curve(points: [(Int, Int)]) -> Text {
  var path = "M{halfway(points[points.size - 1], points[0])}"
  for i, point in points {
    path.add(" Q{point.0} {point.1} {halfway(point, points[(i + 1) % points.size])}")
  }

  path + " Z"
}

fn halfway(a: (Int, Int), b: (Int, Int)) -> Text { "{F64(a.0 + b.0) / 2.0} {F64(a.1 + b.1) / 2.0}" }
