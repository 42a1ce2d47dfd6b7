// Sketches in what would happen, before the player commits any ink.
import ./folio { Folio, Refusal }
import ./forecast { Forecast }
import ./geometry { quarter_size }
import ./grid { Square }
import ./paints { Sample }
import ./plot { Subject }
import ./tools { Tool }

// Tints the squares that hold a subject's names, so that it's plain which squares are beside them.
pub view Wash(folio: Folio, subject: Subject) {
  for i, word in folio.words key i {
    if word.names != subject { continue }
    for square in grid.all_squares().filter(it => word.lies_in(folio.starts[i], it)) {
      <path
        class="wash"
        data-names={subject.name}
        transform={geometry.placed(square)}
        d="M-20 -20 h40 v40 h-40 Z"
      />
    }
  }
}

table tag_for(reason: Refusal) -> Str {
  :no_room    => "no room"
  :no_print   => "no print"
  :no_tower   => "no tower"
  :not_bare   => "not bare"
  :no_way     => "no way"
  :on_initial => "not here"
}

pub view Preview(folio: Folio, tool: Tool, square: Square) {
  live outcome: Forecast = forecast.of(folio, tool, square)

  if @outcome is :changed(after, _) { <Landings before={folio} after={after}/> }
  <g class="cursor" transform={geometry.placed(square)}>
    match @outcome {
      :unchanged => {}
      :refused(reason) => {
        <path class="cross" d="M-13 -13 L13 13 M13 -13 L-13 13"/>
        <Tag text={tag_for(reason)} is_bad={true}/>
      }
      :changed(_, gain) => {
        <rect class="tracing" x="-20" y="-20" width="40" height="40" rx="3"/>
        <g opacity="0.7"><Sample tool={tool}/></g>
        if gain != 0 {
          <Tag text={if gain > 0 { "+{gain} gold" } else { "−{-gain} gold" }} is_bad={gain < 0}/>
        }
      }
    }
  </g>
}

// Outlines the places that the colored words would be pushed to.
view Landings(before: Folio, after: Folio) {
  for i, word in after.words key i {
    subject = word.names else continue
    if after.starts[i] == before.starts[i] { continue }
    (x, y) = geometry.corner(after.starts[i])
    <rect
      class="landing"
      data-names={subject.name}
      x={x}
      y={y + 5}
      width={word.width * quarter_size}
      height="31"
      rx="5"
    />
  }
}

view Tag(text: Str, is_bad: Bool) {
  <g class="tag" class.bad={is_bad}>
    <path d="M-25 -39 H25 V-23 H4 L0 -19 L-4 -23 H-25 Z"/>
    <text y="-27.5">{text}</text>
  </g>
}
