// Takes the path of a pen apart again, with none of the code that wrote it.

// A place that the pen goes to, or that bends its way there. y runs down from the line.
pub data Mark { command: Text, x: F64, y: F64 }

// The transform that `marks` takes for granted.
pub const nib = "matrix(1 -1 0.25 0.25 0 0)"

// The numbers just as they're written.
pub fn parse(path: Str) -> List<Mark> {
  path.words().list().map(piece => {
    command = if piece[0] is 'A'..='Z' { piece.first_bytes(1) } else { "" }
    [x, y] = (piece.strip_prefix(command) else piece).split(',').list().filter_map(n => n.to_float())
      else panic("that isn't a point")
    Mark { command, x, y }
  })
}

// Where the ink falls once the nib's transform has been applied.
pub fn marks(path: Str) -> List<Mark> {
  parse(path).map(it => Mark { command: it.command, x: it.x + it.y / 4.0, y: it.y / 4.0 - it.x })
}
