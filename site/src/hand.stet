// The scribe's handwriting. Each letter is the path of a broad nib, so the page needs no font, and
// the width of every word is known exactly, in any browser.

// Heights are measured up from the line, and a small letter is 24 high.
table strokes(letter: Char) -> (Int, Str)? {
  'a'  => (22, "M5,18 Q6,22 11,24 L16,20 L16,3 L19,0 L22,3 M16,15 Q4,12 3,5 L8,0 L16,6")
  'b'  => (22, "M10,38 L4,34 L4,4 L10,0 Q18,4 18,12 Q18,21 12,24 L4,18")
  'c'  => (18, "M16,20 L11,24 Q4,20 4,12 Q4,3 10,0 L17,5")
  'd'  => (22, "M4,35 Q18,27 18,13 Q18,4 10,0 Q4,3 4,11 Q4,20 13,24")
  'e'  => (19, "M5,11 L16,18 L11,24 Q4,20 4,12 Q4,3 10,0 L17,5")
  'f'  => (16, "M18,34 L13,38 Q6,35 6,27 L6,3 L9,0 M1,22 L15,22")
  'g'  => (23, "M17,7 L9,1 Q4,4 4,12 Q4,20 11,24 L17,21 L21,24 M17,21 L18,-3 Q17,-9 10,-12 L3,-8")
  'h'  => (23, "M10,38 L4,34 L4,2 L6,0 M4,17 L12,24 Q18,21 18,12 Q18,1 13,-5")
  'i'  => (12, "M1,21 L4,24 L6,21 L6,3 L9,0 L12,3 M5,33 L7,31")
  'j'  => (12, "M1,21 L4,24 L6,21 L6,-3 Q5,-9 0,-12 M5,33 L7,31")
  'k'  => (21, "M10,38 L4,34 L4,2 L6,0 M4,17 L12,24 L16,19 L8,12 L18,0 L21,3")
  'l'  => (12, "M11,38 L5,34 L5,3 L8,0 L12,4")
  'm'  => (36, "M1,21 L4,24 L6,21 L6,2 L8,0 M6,17 L14,24 L18,20 L18,2 L20,0 M18,17 L26,24 L30,20 L30,3 L33,0 L36,3")
  'n'  => (24, "M1,21 L4,24 L6,21 L6,2 L8,0 M6,17 L14,24 L18,20 L18,3 L21,0 L24,3")
  'o'  => (22, "M11,24 Q4,20 4,12 Q4,3 10,0 Q18,4 18,12 Q18,20 11,24")
  'p'  => (24, "M1,21 L4,24 L6,21 L6,-12 M6,18 L14,24 Q20,20 20,12 Q20,4 13,0 L6,3")
  'q'  => (22, "M17,6 L9,0 Q4,3 4,12 Q4,20 11,24 L17,21 L17,-12 L21,-9")
  'r'  => (18, "M1,21 L4,24 L6,21 L6,3 L9,0 L12,3 M6,16 L13,24 L17,21")
  's'  => (19, "M16,21 L11,24 Q3,21 4,17 Q5,14 10,12 Q15,10 15,7 Q15,3 8,0 L2,3")
  't'  => (16, "M7,30 L6,26 L6,4 L10,0 L15,4 M1,22 L15,22")
  'u'  => (24, "M1,21 L4,24 L6,21 L6,4 L10,0 L18,7 M18,23 L18,3 L21,0 L24,3")
  'v'  => (22, "M0,22 L3,24 Q6,18 10,0 Q20,13 19,20 L16,24")
  'w'  => (33, "M0,22 L3,24 Q6,18 8,0 L17,13 M15,24 Q18,16 21,0 Q31,13 30,20 L27,24")
  'x'  => (21, "M1,21 L4,24 L16,0 L20,3 M19,22 L16,24 L5,0 L2,2")
  'y'  => (22, "M0,22 L3,24 Q7,16 11,1 M16,24 L19,20 Q18,6 5,-12 L1,-10")
  'z'  => (20, "M2,20 L5,23 L17,22 L3,2 L15,0 L18,4")
  'B'  => (31, "M2,32 L6,35 L9,32 L9,4 M9,28 L18,36 Q30,29 15,20 Q27,19 27,11 Q27,4 19,0 L8,3 L2,0")
  'E'  => (28, "M25,32 L18,36 Q4,31 4,17 Q4,4 16,0 L26,6 M12,32 L12,10 M12,19 L23,19")
  'H'  => (32, "M15,38 L8,33 L8,6 L2,0 M2,21 L8,21 L18,29 Q27,25 27,14 Q27,2 19,-6")
  'I'  => (19, "M2,31 L7,36 L16,34 M12,33 L12,8 Q11,2 6,-2 L1,1")
  'K'  => (32, "M2,32 L6,36 L9,32 L9,6 L2,0 M28,33 L23,36 L10,19 Q16,20 20,10 Q23,2 27,0 L31,4")
  'M'  => (43, "M2,32 L6,36 L9,32 L9,6 L2,0 M9,27 L18,36 L22,31 L22,1 M22,27 L31,36 L36,31 L36,3 L39,0 L43,4")
  'N'  => (33, "M2,32 L6,36 L9,32 L9,6 L2,0 M9,26 L19,36 Q27,32 27,20 L27,3 L30,0 L33,3")
  'O'  => (31, "M16,36 Q4,30 4,17 Q4,5 15,0 Q27,6 27,19 Q27,31 16,36 M13,32 L13,10")
  'S'  => (28, "M25,32 L17,36 Q4,32 5,26 Q6,21 14,19 Q24,16 24,10 Q23,4 13,0 L5,4 L2,1")
  'T'  => (30, "M1,30 Q5,37 13,35 Q22,32 29,37 M16,33 Q6,26 6,15 Q6,4 17,0 L27,7 M18,32 L18,10")
  'W'  => (43, "M0,32 L4,36 Q8,26 11,0 L22,17 M18,36 Q23,24 27,0 Q41,18 39,31 L35,36")
  '.'  => (9, "M4,3 L6,1")
  ','  => (9, "M4,3 L6,1 L2,-6")
  ' '  => (12, "")
  else => none
}

fn letter_form(letter: Char) -> (Int, Str) {
  strokes(letter) else panic("the scribe never learned that letter")
}

pub fn width(text: Str) -> Int {
  var sum = 0
  for letter in text.chars { sum += letter_form(letter).0 }
  sum
}

// SVG only has round pens. So a path is stretched along one diagonal, and drawn with this
// transform, which squashes it back and flattens the pen into a slanted nib.
pub const nib_transform = "matrix(1 -1 0.25 0.25 0 0)"

fn stretched(x: Int, height: Int) -> Text { "{F64(x + height) / 2.0},{2 * (x - height)}" }

// Moves one piece of a stroke, such as "L16,20" or "11,24", to where the pen is.
fn moved(piece: Str, pen: Int) -> Text {
  command = if piece[0].is_digit() { "" } else { piece.first_bytes(1) }
  [x, height] = (piece.strip_prefix(command) else piece).split(',')
      .list()
      .filter_map(n => n.to_int())
    else panic("a stroke is misspelled")
  command + stretched(pen + x, height)
}

// An SVG path that writes the text from the origin, once it's given `nib_transform`.
pub fn path(text: Str) -> Text {
  var pieces = List<Text>(), pen = 0
  for letter in text.chars {
    (advance, form) = letter_form(letter)
    for piece in form.words() { pieces.push(moved(piece, pen)) }
    pen += advance
  }

  pieces.join(" ")
}

expect width("in") == 36
expect path(" .") == "M9.5,26 L9.5,34"
expect not path("abcdefghijklmnopqrstuvwxyz BEHIKMNSTW.,").is_empty()
