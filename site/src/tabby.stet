// The cat's portrait, her saucer and her prints.
import ./folio { Folio }
import ./geometry
import ./joins

// She faces east, with all four paws inside the square at the origin.
pub view Tabby(is_drinking: Bool) {
  <g class="tabby" class.drinking={is_drinking}>
    <ellipse class="shadow" cy="15" rx="20" ry="3.5"/>
    <g transform="translate(-17 -9)">
      <g class="tail"><Limb path="M0 0 C-14 -3 -3 -19 -8 -25 Q-12 -29 -15 -24"/></g>
    </g>
    for i, x in [-9, 12, -14, 7] key x {
      <g transform="translate({x} -2)">
        <g class="leg" class.offbeat={i == 1 or i == 2}><Limb path="M0 0 Q-2 8 -0.5 14.5 h2"/></g>
      </g>
    }
    <path
      class="fur"
      d="M-20 -5 C-21 -20 -6 -17 0 -15 C8 -14 17 -20 17 -6 C16 5 4 3 -3 2 C-10 5 -19 6 -20 -5 Z"
    />
    <path
      class="stripes"
      d="M-15 -13 q3 4 1 9 M-9 -15 q3 5 1 11 M-3 -14.5 q2.5 5 1 11 M3 -13.5 q2 4 1 8"
    />
    <g transform="translate(16 -17)"><g class="head"><Face/></g></g>
  </g>
}

view Limb(path: Str) {
  <path class="limb-edge" d={path}/>
  <path class="limb" d={path}/>
  <path class="rings" d={path}/>
}

view Face() {
  <path class="fur" d="M-10 -3 L-10 -15 L-3 -9 H3 L10 -15 L10 -3 C14 12 -14 12 -10 -3 Z"/>
  <path class="muzzle" d="M0 0 C8 3 5 8 0 7.7 C-5 8 -8 3 0 0"/>
  <path
    class="pink"
    d="M-8.5 -7 V-11.5 L-5.5 -8.7 Z M8.5 -7 V-11.5 L5.5 -8.7 Z M-1.5 1.5 H1.5 L0 3.5 Z"
  />
  <path class="stripes" d="M0 -8 v3"/>
  <path class="eye" d="M-8 -2.7 H-2 C-2 2 -8 2 -8 -2.7 M8 -2.7 H2 C2 2 8 2 8 -2.7"/>
  <path class="pupils" d="M-4.5 -2.2 v1.8 M5.3 -2.2 v1.8"/>
  <path
    class="whiskers"
    d="M-3 5.5 Q0 6 0 3.5 Q0 6 3 5.5 M-6 3 l-9 -1 M-6 4.5 l-8 2 M6 3 l9 -1 M6 4.5 l8 2"
  />
}

// It sits low in its square, so that she can be seen behind it.
pub view Saucer() {
  <g class="saucer wet">
    <path class="foot" d="M-8 14 L-9.5 17.5 Q0 20 9.5 17.5 L8 14 Z"/>
    <path class="dish" d="M-18 5 C-15 20 15 20 18 5 Z"/>
    <path class="beading" d="M-12.5 11.6 Q0 17.4 12.5 11.6"/>
    <ellipse class="rim" cy="5" rx="18" ry="6.5"/>
    <ellipse class="milk" cy="5.3" rx="14.5" ry="4.4"/>
    <path class="ripple" d="M-8 5 q2 -1.6 4 0 t4 0 M2 6.6 q1.6 -1.3 3.2 0 t3.2 0"/>
  </g>
}

// A print that's been covered is fainter, so that the words over it can still be read.
pub view Prints(folio: Folio) {
  for square in folio.prints {
    <g
      data-print="{square}"
      opacity={if folio.is_free(square) { 1.0 } else { 0.4 }}
      transform="{geometry.placed(square)} rotate({joins.whim(square, 9) * 12 - 48})"
    >
      <g class="print wet">
        <path d="M0 -1 C4 -1 4 2 7 5 C10 11 4 11 0 9.5 C-4 11 -10 11 -7 5 C-4 2 -4 -1 0 -1"/>
        for degrees in [-52, -18, 18, 52] {
          <ellipse cy="-7.5" rx="2.6" ry="3.8" transform="rotate({degrees} 0 4)"/>
        }
        <circle cx="12" cy="8" r="0.9"/>
        <circle cx="-11" cy="-10" r="0.6"/>
      </g>
    </g>
  }
}
