// Takes the path of a pen apart again, with none of the code that wrote it.
import ./model { Area }

// A place that the pen goes to, or that bends its way there. y runs down from the line.
pub data Mark { command: Text, x: F64, y: F64 }

// The transform that `marks` takes for granted.
pub const nib = "matrix(1 -1 0.25 0.25 0 0)"

// The numbers just as they're written.
pub fn parse(path: Str) -> List<Mark> {
  path.words().list().map(piece => {
    command = if piece[0] is 'A'..='Z' { piece.first_bytes(1) } else { "" }
    [x, y] = (piece.strip_prefix(command) else piece).split(',')
        .list()
        .filter_map(n => n.to_float())
      else panic("that isn't a point")
    Mark { command, x, y }
  })
}

// Where the ink falls once the nib's transform has been applied.
pub fn marks(path: Str) -> List<Mark> {
  parse(path).map(it => Mark { command: it.command, x: it.x + it.y / 4.0, y: it.y / 4.0 - it.x })
}

fn bounds(points: [Mark]) -> Area {
  (xs, ys) = (points.map(it => it.x).sorted(), points.map(it => it.y).sorted())
  Area { left: xs[0], top: ys[0], right: xs[xs.size - 1], bottom: ys[ys.size - 1] }
}

// A curve doesn't reach the point that bends it, so points along the curve take that one's place.
fn along(points: [Mark]) -> List<Mark> {
  var reached = List<Mark>()
  for i, point in points {
    if point.command != "Q" {
      reached.push(point)
      continue
    }

    (from, to) = (points[i - 1], points[i + 1])
    for t in [0.2, 0.4, 0.6, 0.8] {
      (a, b, c) = ((1.0 - t) * (1.0 - t), 2.0 * t * (1.0 - t), t * t)
      (x, y) = (a * from.x + b * point.x + c * to.x, a * from.y + b * point.y + c * to.y)
      reached.push(Mark { command: "L", x, y })
    }
  }

  reached
}

// A browser boxes a path before the nib slants it, so the box that it reports is far too large.
// This finds the ink itself within that box.
pub fn within(reported: Area, path: Str) -> Area {
  (raw, inked) = (bounds(along(parse(path))), bounds(along(marks(path))))
  side = raw.right - raw.left + (raw.bottom - raw.top) / 4.0
  (left, top) = (raw.left + raw.top / 4.0, raw.top / 4.0 - raw.right)
  (across, down) =
    ((reported.right - reported.left) / side, (reported.bottom - reported.top) / side)
  Area {
    left: reported.left + (inked.left - left) * across,
    top: reported.top + (inked.top - top) * down,
    right: reported.left + (inked.right - left) * across,
    bottom: reported.top + (inked.bottom - top) * down,
  }
}
