// Draws the gold leaf that pictures have earned.
import ./folio { Folio }
import ./geometry
import ./gold
import ./grid { Square }

fn gilded(folio: Folio) -> List<Square> {
  grid.all_squares().filter(square => gold.leaves_on(folio, square) > 0)
}

// The burnished ground that goes behind each picture.
pub view Grounds(folio: Folio) {
  <defs>
    <linearGradient id="gold" x2="1" y2="1">
      <stop offset="0" stop-color="#c8901f"/>
      <stop offset="0.3" stop-color="#fbe692"/>
      <stop offset="0.55" stop-color="#e3b038"/>
      <stop offset="0.8" stop-color="#f5d56e"/>
      <stop offset="1" stop-color="#b57c16"/>
    </linearGradient>
  </defs>
  for square in gilded(folio) {
    <g data-gilded="" transform={geometry.placed(square)}>
      <rect class="ground" x="-21" y="-21" width="42" height="42" rx="2"/>
      <rect class="punches" x="-18" y="-18" width="36" height="36"/>
    </g>
  }
}

// A seal goes over each gilded picture, and says how many leaves it has.
pub view Seals(folio: Folio) {
  for square in gilded(folio) {
    leaves = gold.leaves_on(folio, square)
    (radius, offset) = if leaves < 10 { (5.2, 15) } else { (7.2, 13) }
    <g transform="{geometry.placed(square)} translate({offset} {-offset})">
      <path class="glint" d="M0 -16 L2 -2 L16 0 L2 2 L0 16 L-2 2 L-16 0 L-2 -2 Z"/>
      <circle class="seal" r={radius}/>
      <text y="2.8">"{leaves}"</text>
    </g>
  }
}
