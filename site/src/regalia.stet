// Draws the crown, the marks of its realm, and its charter.
import ./folio { Folio }
import ./geometry
import ./grid { Square }
import ./outline
import ./plot { Plots }

fn realm_of(folio: Folio) -> List<Square> {
  grid.all_squares().filter(square => folio.in_realm[square])
}

// The tint that goes behind the realm's pictures.
pub view Lands(folio: Folio) {
  <path class="lands" d={outline.frontier(realm_of(folio))}/>
}

// A line goes round the realm, and each of its pictures flies a banner.
pub view Frontier(folio: Folio) {
  live squares = realm_of(folio)

  <path class="frontier" d={outline.frontier(@squares)}/>
  for square in @squares {
    <g data-realm="{square}" transform="{geometry.placed(square)} translate(-12.5 -10.5)">
      <Banner/>
    </g>
  }
}

pub view Banner() {
  <g class="banner wet">
    <path class="hem" d="M-4 6.5 V-5.5 H5 L2 -2.5 L5 0.5 H-4"/>
    <path class="cloth" d="M-4 6.5 V-5.5 H5 L2 -2.5 L5 0.5 H-4"/>
  </g>
}

// It sits low on its tower, so that it's clear of the seal and of any word above.
pub view Capital(plots: Plots) {
  if plot.capital(plots) is some(square) {
    <g
      key={square}
      data-crown="{square}"
      transform="{geometry.placed(square)} translate(0 4) scale(0.9)"
    >
      <Crown/>
    </g>
  }
}

pub view Crown() {
  <g class="crown wet">
    // The cap goes behind all of the metal, which would otherwise be lost on a gold ground.
    <path
      class="velvet"
      d="M-12.5 9.5 L-13 3 C-23 -4 -14 -13 0 -12.5 C14 -13 23 -4 13 3 L12.5 9.5 Q0 13 -12.5 9.5 Z"
    />
    <path class="metal" d="M-10 5 L-12.5 -4 Q-5 6 0 -6 Q5 6 12.5 -4 L10 5 Z"/>
    for (x, y) in [(-12, -2), (0, -5), (12, -2)] key x {
      <path
        class="metal"
        transform="translate({x} {y}) rotate({x * 2})"
        d="M0 1 C-5 2 -4.5 -3.5 -1.4 -2 Q-2 -4 0 -6 Q2 -4 1.4 -2 C4.5 -3.5 5 2 0 1 Z"
      />
    }
    <path class="metal" d="M-11 3.5 Q0 6 11 3.5 V8.5 Q0 11 -11 8.5 Z"/>
    <path class="ruby" d="M0 5.3 L2.4 7.2 L0 9.1 L-2.4 7.2 Z"/>
    <path class="sapphires" d="M-6.5 6.8 h0 M6.5 6.8 h0"/>
  </g>
}

// A sealed sheet, or just its outline until it's won.
pub view Charter(is_held: Bool) {
  <svg class="deed" class.held={is_held} viewBox="-11 -10 22 22" aria-hidden="true">
    <path class="sheet" d="M-9.5 -8.5 H9.5 V5 H-9.5 Z"/>
    if is_held {
      <path d="M-6.5 -5.3 H6.5 M-6.5 -2.5 H6.5"/>
      <path class="wax" d="M0 4 L-4.5 11 L0 9 L4.5 11 Z"/>
      <circle class="wax" cy="4" r="4"/>
    }
  </svg>
}
