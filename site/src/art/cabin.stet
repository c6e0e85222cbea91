// The inside of the elevator: a dial, a brass surround and two sliding doors.
import ../rules/ride { floors }

// The children are drawn behind the doors, in a space that's 480 by 360.
pub view Cabin(needle: F64, opening: F64, label: Str, children: view()) {
  <svg id="cabin" class="cabin" viewBox="0 0 560 540" role="img" aria-label={label}>
    <Dial needle={needle}/>
    <path class="surround" d="M0 540V140h16v-14h528v14h16v400z"/>
    <path class="inlay" d="M12 528V152h14v-14h508v14h14v376M22 528V162M538 528V162"/>
    <rect class="jamb" x="34" y="152" width="492" height="372"/>
    <svg x="40" y="158" width="480" height="360" style.--opening={opening}>
      children()
      <g class="door"><Door/></g>
      <g transform="matrix(-1 0 0 1 480 0)"><g class="door"><Door/></g></g>
    </svg>
    <rect class="sill" y="524" width="560" height="16"/>
    <path class="inlay" d="M0 530H560M0 535H560"/>
  </svg>
}

fn angle_of(floor: F64) -> F64 { -68.0 + 136.0 * floor / F64(floors) }

view Dial(needle: F64) {
  <g transform="translate(280 124)">
    <path class="surround" d="M-122 4a122 122 0 0 1 244 0z"/>
    <path class="face" d="M-113 0a113 113 0 0 1 226 0z"/>
    <path class="ray" d="M-62 0a62 62 0 0 1 124 0"/>
    for floor in 0..=floors {
      angle = angle_of(F64(floor))
      <g
        class="floor-lamp"
        class.lit={(needle - F64(floor)).abs() < 0.1}
        transform="rotate({angle}) translate(0 -88) rotate({-angle})"
      >
        <circle r="16"/>
        <text y="6">
          if floor == 0 { "L" } else { "{floor}" }
        </text>
      </g>
    }
    <path
      class="needle"
      transform="translate(0 -4) rotate({angle_of(needle)})"
      d="M-5 0L0-68L5 0z"
    />
    <path class="needle" d="M-15 0a15 15 0 0 1 30 0z"/>
  </g>
}

// The left door. It has half of a sunburst, which the right door's mirror image completes.
view Door() {
  <rect class="leaf" width="240.5" height="360"/>
  <path class="ray" d="M240 16H16V344H240M240 24H24V336H240M24 262H240M24 270H240"/>
  for degrees in 9..90 by 9 {
    <path
      class="ray"
      transform="rotate({-degrees} 240 262)"
      d="M240 196V{if degrees % 18 == 0 { 66 } else { 106 }}"
    />
  }
  <path class="ray" d="M182 262a58 58 0 0 1 58-58"/>
  <path class="sun" d="M192 262a48 48 0 0 1 48-48v48z"/>
  for x in 48..=216 by 24 { <path class="ray" d="M{x} 291l7 12l-7 12l-7-12z"/> }
  <rect class="sun" x="237" width="3" height="360"/>
}
