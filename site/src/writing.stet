// Draws the words, and the great initial.
import ./chronicle { quarter_width }
import ./flow { Quarter }
import ./folio { Folio, Word }
import ./geometry { quarter_size }
import ./gold
import ./hand

const letter_scale = F64(quarter_size) / F64(quarter_width)

pub view Writing(folio: Folio) {
  for i, word in folio.words key i {
    <WrittenWord
      word={word}
      start={folio.starts[i]}
      is_gilded={word.names is not none and gold.given_by(folio, i) > 0}
    />
  }
}

// A word is placed by a style, and not an attribute, so that it can slide when it's pushed.
view WrittenWord(word: Word, start: Quarter, is_gilded: Bool) {
  live corner = geometry.corner(start)
  live indent = (word.width * quarter_width - hand.width(word.text)) / 2

  <g
    class="word"
    data-word={word.text}
    data-names={word.names?.name}
    style.translate="{@corner.0}px {@corner.1}px"
  >
    if is_gilded {
      <rect
        class="underline"
        x="2"
        y="32.5"
        width={word.width * quarter_size - 4}
        height="3.5"
        rx="1.7"
      />
    }
    <g transform="scale({letter_scale}) translate({@indent} 46)"><Pen text={word.text}/></g>
  </g>
}

view Pen(text: Str) {
  <path class="pen" d={hand.path(text)} transform={hand.nib_transform}/>
}

// A line in the scribe's hand, for a heading.
pub view Lettering(text: Str) {
  <svg viewBox="-3 -42 {hand.width(text) + 6} 58" role="img" aria-label={text}>
    <Pen text={text}/>
  </svg>
}

table initial_shape(letter: Str) -> Str {
  "A"  => "M-22 -25 Q-12 -21 16 -25 Q12 -21 14 -12 L19 16 Q20 22 26 25 H3 Q9 22 8 16 L7 7 H-9 Q-9 19 -4 25 H-27 Q-18 19 -18 8 Q-17 -8 -5 -20 Q-16 -20 -22 -16 Z M-8 3 H6 L1 -19 Q-6 -10 -8 3 Z"
  "I"  => "M-18 -26 Q0 -23 18 -26 V-22 Q7 -22 7 -12 V-4 Q13 0 7 4 V12 Q7 22 18 22 V26 Q0 23 -18 26 V22 Q-7 22 -7 12 V4 Q-13 0 -7 -4 V-12 Q-7 -22 -18 -22 Z"
  else => "M0 -26 C36 -26 36 26 0 26 C-36 26 -36 -26 0 -26 Z M0 -22 C-19 -19 -19 19 0 22 C19 19 19 -19 0 -22 Z"
}

pub view Initial(letter: Str) {
  (x, y) = geometry.initial_center

  <g class="initial" data-word={letter} transform="translate({x} {y})">
    <rect class="frame" x="-36" y="-36" width="72" height="72" rx="2"/>
    <rect class="beads" x="-33.5" y="-33.5" width="67" height="67"/>
    <rect class="field" x="-31" y="-31" width="62" height="62"/>
    for turn in 0..4 {
      <path
        class="filigree"
        transform="rotate({turn * 90})"
        d="M0 0 Q2 -24 18 -28 C30 -30 31 -15 22 -15 C16 -15 16 -23 22 -22 M0 0 Q-2 -12 -8 -12 C-13 -11 -11 -5 -7 -7 M8 -22 Q2 -31 -6 -28"
      />
    }
    <path class="letter" d={initial_shape(letter)}/>
  </g>
}
