// Ponds, which run together into lakes, and the islands that stand in them.
import ./geometry
import ./grid { Square }
import ./joins
import ./outline
import ./plot { Plots }

pub view Waters(plots: Plots) {
  live squares = grid.all_squares().filter(it => plots[it].shows(:pond) or plots[it].is_island)

  <Water squares={@squares}/>
  for square in @squares {
    <g transform={geometry.placed(square)}>
      if plots[square].is_island {
        <Island is_bare={plots[square].feature is none}/>
        if plots[square].shows(:pond) { <Fountain/> }
      } else {
        <PondLife dweller={dweller_of(plots, square)}/>
      }
    </g>
  }
}

pub view Water(squares: [Square]) {
  live shore = outline.shore(squares)

  <path class="bank" d={@shore}/>
  <path class="water" d={@shore}/>
}

pub type Dweller = ripples | fish | lily | goose | boat | serpent

// A road's jetty needs clear water, and lilies grow by vines. Elsewhere, the wider the water is,
// the larger the things that live in it.
fn dweller_of(plots: Plots, square: Square) -> Dweller {
  if not joins.sides_with(plots, square, [:road]).is_empty() { return :ripples }
  if not joins.sides_with(plots, square, [:vine]).is_empty() { return :lily }
  choices: List<Dweller> = match joins.sides_with(plots, square, [:pond, :island]).size {
    0 => [:fish, :goose, :lily]
    1 => [:fish, :goose, :ripples]
    2 => [:boat, :fish, :ripples, :goose]
    // Open water is left clear in a checkerboard, so that serpents never swim nose to tail.
    _ if (grid.column(square) + grid.row(square)) % 2 == 1 => [:ripples]
    else => [:serpent, :boat, :fish]
  }

  choices[joins.whim(square, choices.size)]
}

pub view PondLife(dweller: Dweller) {
  <g class="life wet" data-pond={dweller.name}>
    <path class="ripple" d="M-10 11 q2.5 -2.5 5 0 t5 0 t5 0 t5 0 M-12 -9 q2 -2 4 0 t4 0"/>
    match dweller {
      :ripples => <path
        class="ripple"
        d="M-13 4 q2.5 -2.5 5 0 t5 0 t5 0 M-2 -3 q2.5 -2.5 5 0 t5 0 t5 0"
      />
      :fish => {
        <path class="orange" d="M-11 0 Q-3 -9 6 -1 L12 -5 Q9 0 12 5 L6 1 Q-3 8 -11 0 Z"/>
        <path d="M-5 -3 Q-3 0 -5 3 M-1 -2 q2 2 0 4 M2 -1 q1 1 0 2 M-7.7 -1 h0.6"/>
      }
      :lily => {
        <path class="green" d="M0 2 L10 5 C2 11 -12 8 -11 1 C-9 -6 12 -6 11 2 Z"/>
        <path
          class="white"
          d="M-1 2 Q-8 1 -8 -5 L-4 -3 Q-4 -8 -1 -10 Q2 -8 2 -3 L6 -5 Q6 1 -1 2 L-4 -3 M-1 2 L2 -3"
        />
      }
      :goose => {
        <path class="orange" d="M8 -10 L13 -7.5 L8 -6.5 Z"/>
        <path
          class="white"
          d="M-12 -2 Q-4 1 0 -1 Q6 1 3 -6 C2 -13 10 -13 9 -7 L6.5 -6.5 C13 4 8 8 -1 7 Q-9 8 -12 -2 Z"
        />
        <path d="M-6 2 Q-1 6 3 2 M6.2 -9.3 h0.4"/>
      }
      :boat => {
        <path d="M0 3 V-15"/>
        <path class="white" d="M-6 -12 H6 Q10 -6 6 -1 H-6 Q-3 -6 -6 -12 Z"/>
        <path class="red" d="M-1 -12 H2 Q6 -6 2 -1 H-1 Q2 -6 -1 -12 Z"/>
        <path class="wood" d="M-13 -2 Q0 6 13 -2 Q11 8 0 8 Q-11 8 -13 -2 Z M-10 3 Q0 8 10 3"/>
      }
      :serpent => {
        <path
          class="green"
          d="M-15 7 C-15 -5 -1 -5 -1 7 H-5 C-5 0 -11 0 -11 7 Z M2 7 Q6 0 3 -6 C1 -15 12 -13 16 -8 L11 -7 L14 -4 L8 -6 Q11 1 7 7 Z"
        />
        <path
          class="red"
          d="M3 -6 L-1 -8 L2.5 -9.5 L1 -14 L5 -12 L7 -16 L8 -12 Q2 -12 3 -6 Z M-12 -0.5 L-11 -5 L-8 -2 L-5 -5 L-4 -0.5 Q-8 -3.5 -12 -0.5 Z"
        />
        <path d="M8 -9.5 h0.8"/>
      }
    }
  </g>
}

// An island keeps the shape of the paw that made it, with a skerry for each toe.
pub view Island(is_bare: Bool) {
  <g class="life wet" data-island="">
    for (x, y) in [(-12, -5), (-5, -12), (5, -12), (12, -5)] key x {
      <ellipse class="sand" cx={x} cy={y} rx="3.3" ry="3.6"/>
      <circle class="meadow" cx={x} cy={y} r="1.8"/>
    }
    <path
      class="sand"
      d="M0 -6 C7 -6 7 0 11 4 C17 12 8 16 0 13.5 C-8 16 -17 12 -11 4 C-7 0 -7 -6 0 -6 Z"
    />
    <path
      class="meadow"
      d="M0 -4 C6 -4 5 1 9 5 C13 10 7 13 0 11 C-7 13 -13 10 -9 5 C-5 1 -6 -4 0 -4 Z"
    />
    if is_bare {
      <path class="wood" d="M-1 9 V2 H1 V9 Z"/>
      <path class="heather" d="M-3 4 C-9 3 -7 -3 -4 -2.5 C-4 -8 4 -8 4 -2.5 C7 -3 9 3 3 4 Z"/>
    }
  </g>
}

view Fountain() {
  <g class="life wet" data-pond="fountain">
    <path class="white" d="M-8 4 V7 Q0 13 8 7 V4 Z"/>
    <ellipse class="blue" cy="4" rx="8" ry="3"/>
    <path class="white" d="M-1 4 V-2 L-4 -4 H4 L1 -2 V4 Z"/>
    <path class="spray" d="M0 -4 C-1 -13 -7 -9 -6 2 M0 -4 C1 -13 7 -9 6 2"/>
  </g>
}
