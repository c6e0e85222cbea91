// Things that hang on the wall or from the ceiling, drawn in the same way as the furniture.

pub view Casement() {
  <rect class="white" x="1" width="74" height="94"/>
  <rect class="sky" x="6" y="5" width="64" height="84"/>
  <circle class="sun flat" cx="31" cy="22" r="6"/>
  <path class="cloud flat" d="M36 40a5 5 0 0 1 6-7a7 7 0 0 1 13 1a4 4 0 0 1 2 6z"/>
  <path class="far flat" d="M6 89V62h10v-7h12v12h5V52l6-8l6 8v11h9v-9h16v35z"/>
  <path class="near flat" d="M6 89V75l12-7l12 7v3h8v-6h3v-5h3v5h26v17z"/>
  <path class="glow flat" d="M24 80h3v4h-3zM43 77h3v4h-3zM49 77h3v4h-3z"/>
  <path class="white" d="M6 46h64v3H6zM36.5 5h3v84h-3z"/>
  <rect class="white" y="92" width="76" height="6" rx="1"/>
}

pub view Curtain() {
  <path class="tone" d="M1 0h30q-2 50 1 109q-4 5-8 1t-8 0t-8 0t-8 0q2-58 1-110z"/>
  <path class="folds" stroke-width="109" d="M4 55H30"/>
  for y in 14..=86 by 12 {
    <path class="spots" d="M{6 + (y - 14) % 24 / 3} {y}H28"/>
  }
  <path class="piping" d="M1.5 6H30.5M1 98H31M1 101H31"/>
}

pub view Rod() {
  <rect class="brass" x="3" y="2" width="122" height="2"/>
  <circle class="brass" cx="3" cy="3" r="3"/>
  <circle class="brass" cx="125" cy="3" r="3"/>
}

pub view Shelf(width: Int) {
  <path class="wood-dark" d="M9 5h4v7q-2 6-4 0zM{width - 13} 5h4v7q-2 6-4 0z"/>
  <rect class="wood" width={width} height="5" rx="1"/>
}

pub view PlateRack() {
  <rect class="wood" x="1" width="82" height="66"/>
  <rect class="wood-dark" x="5" y="5" width="74" height="57"/>
  for x in 18..=66 by 24 {
    <circle class="white" cx={x} cy="22" r="11"/>
    <circle class="tone flat" cx={x} cy="22" r="7.5"/>
    <circle class="white flat" cx={x} cy="22" r="5.5"/>
  }
  for x in 9..=63 by 18 {
    <path class="piping" d="M{x + 10} 50c5-1 5 7 0 6"/>
    <path class="tone" d="M{x} 47h10v12q0 3-3 3h-4q-3 0-3-3z"/>
    <path class="piping" d="M{x} 51m.5 0h9"/>
  }
  <path class="wood" d="M5 26h74v2H5zM5 33h74v4H5z"/>
  <rect class="wood" width="84" height="4" rx="1"/>
}

pub view Cupboard() {
  <rect class="paint" x="1" width="56" height="62"/>
  <rect class="paint" width="58" height="4" rx="1"/>
  for x in 5..=31 by 26 {
    <rect class="glass" x={x} y="8" width="22" height="49"/>
    <path class="tone" d="M{x + 4} 25h14l-3 7h-8z"/>
    <path class="white" d="M{x + 3} 46h7v11h-7zM{x + 12} 46h7v11h-7zM{x} 32h22v2h-22z"/>
    <path class="shine" d="M{x} 26l16-18h6l-22 25z"/>
  }
  <circle class="brass" cx="29" cy="44" r="1.5"/>
}

pub view Landscape() {
  <rect class="brass" width="46" height="36"/>
  <rect class="sky" x="4" y="4" width="38" height="28"/>
  <circle class="lemon flat" cx="34" cy="11" r="3.5"/>
  <path class="sea flat" d="M4.3 23q5-2 9.4 0t9.3 0t9.3 0t9.4 0v8.7H4.3z"/>
  <path class="white" d="M19 8v13h-8zM20.5 11l6 10h-6z"/>
  <path class="red" d="M11 22.5h17l-3 4H14z"/>
}

pub view StillLife() {
  <rect class="wood-dark" width="30" height="38"/>
  <rect class="white" x="3" y="3" width="24" height="32"/>
  <rect class="tone flat" x="6" y="6" width="18" height="26"/>
  <path class="lemon" d="M15 13c3 0 2.5 5 4.5 8c3 5 0 8-4.5 8s-7.5-3-4.5-8c2-3 1.5-8 4.5-8z"/>
  <path class="leaf" d="M15 13q0-5 5-4q0 4-5 4z"/>
}

pub view Calendar() {
  <path class="line" d="M7 5l6-5l6 5"/>
  <rect class="white" y="5" width="26" height="35"/>
  <rect class="tone" y="5" width="26" height="15"/>
  <path class="white flat" d="M3 18l7-9l4 5l3-3l6 7z"/>
  for y in 24..=36 by 4 { <path class="dates" d="M3.5 {y}H24"/> }
  <circle class="red flat" cx="16" cy="28" r="1.8"/>
}

pub view WallClock() {
  <circle class="tone" cx="15" cy="15" r="15"/>
  <circle class="white" cx="15" cy="15" r="11.5"/>
  for hour in 0..12 {
    <path class="line" transform="rotate({30 * hour} 15 15)" d="M15 5v1.5"/>
  }
  <path class="line" stroke-width="1.2" d="M10.5 12L15 15l6-5"/>
}

pub view Pans() {
  <rect class="iron" width="58" height="2.5" rx="1.2"/>
  <path class="iron" d="M11.5 2h3v17h-3zM34 2h2.5v14H34z"/>
  <circle class="copper" cx="13" cy="29.5" r="12.5"/>
  <circle class="shine" cx="13" cy="29.5" r="9"/>
  <circle class="copper" cx="35.3" cy="23" r="8.5"/>
  <circle class="shine" cx="35.3" cy="23" r="5.5"/>
  <path class="steel" d="M50.5 2h2v25h-2zM46.5 27h10a5 6 0 0 1-10 0z"/>
}

pub view Lamp() {
  <path class="line" stroke-width="1" d="M19 0V44"/>
  <path class="brass" d="M13 0h12q0 5-6 5t-6-5zM16.5 40h5v6h-5z"/>
  <circle class="sun" cx="19" cy="61" r="5"/>
  <path class="tone" d="M0 61q2-16 19-16t19 16z"/>
  <path class="shine" d="M5 58q2-8 10-10q-5 4-6 10z"/>
}

const ivy_leaves = [
  (9, 33), (17, 31), (25, 33), (5, 40), (29, 41), (4, 48), (30, 49), (6, 56), (28, 57), (4, 64),
  (30, 64), (6, 73), (13, 38), (21, 38),
]

pub view Ivy() {
  <path class="line" d="M17 0V12L7 40M17 12L27 40M5 40q-3 15 1 33M29 40q2 12 0 24"/>
  <path class="terracotta" d="M6 39h22q0 15-11 15T6 39z"/>
  for i, (x, y) in ivy_leaves key i {
    <path class="leaf" d="M{x} {y - 4}c5-2 5 5 0 9c-5-4-5-11 0-9z"/>
  }
}
