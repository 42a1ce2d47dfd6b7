import ./support/ink { Mark }

fn alphabet() -> List<Char> {
  List.filled_by(128, code => Char(u8(code))).filter(letter => strokes(letter) is not none)
}

fn marks_of(letter: Char, pen: Int) -> List<Mark> {
  ink.parse(letter_form(letter).1)
    .map(it => Mark { command: it.command, x: it.x + F64(pen), y: -it.y })
}

// Reads ink as a person would: by the shape of each letter, and with a space for each gap.
fn read(written: Str) -> Text {
  marks = ink.marks(written)
  var text = "", pen = 0, done = 0
  while done < marks.size {
    if F64(pen) > marks[done].x { return text + "?" }
    found = alphabet().filter(letter => {
      shape = marks_of(letter, pen)
      shape.size <= marks.size - done and marks[done..done + shape.size] == shape
    })

    best = found.max_by(letter => marks_of(letter, pen).size) else panic("a space always matches")
    text.push_char(best)
    done += marks_of(best, pen).size
    pen += letter_form(best).0
  }

  text
}

test "the whole alphabet reads back, so no letter is blank or the same as another" {
  var text = ""
  for letter in alphabet() { text.push_char(letter) }
  expect text.size >= 40 and read(path(text)) == text
}

type Choices = List<u8> where it.size <= 10

test "any letters read back in order" (choices: Choices) {
  letters = alphabet()
  var text = ""
  for choice in choices { text.push_char(letters[choice % letters.size]) }

  // A space at the very end would leave no ink.
  text.add(".")
  expect read(path(text)) == text
}

test "every letter keeps within its own width, but for the hook of the f" {
  for letter in alphabet() {
    reach = width("{letter}") + if letter == 'f' { 2 } else { 0 }
    expect ink.marks(path("{letter}")).all(mark => 0.0 <= mark.x <= F64(reach))
  }
}
