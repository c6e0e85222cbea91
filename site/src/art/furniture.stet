// Things that stand on the floor. Each is drawn in centimeters, inside its box from rules/things,
// and the classes are the paints in paints.css.

pub view Table() {
  <path class="wood-dark" d="M24 20h5l-1 50h-3zM81 20h5l-1 50h-3z"/>
  <path class="wood" d="M9 20h7l-1.5 54h-4zM94 20h7l-1.5 54h-4z"/>
  <path
    class="white"
    d="M3 0h104q2 0 2 2l1 27q-5.5 4-11 0t-11 0q-5.5 4-11 0t-11 0q-5.5 4-11 0t-11 0q-5.5 4-11 0t-11 0q-5.5 4-11 0t-11 0l1-27q0-2 2-2z"
  />
  <path class="gingham" stroke-width="28" d="M2.5 14.3H108"/>
  <path class="gingham" stroke-width="107.5" d="M55 3V27"/>
}

pub view Chair() {
  <path class="tone" d="M0 2q2-3 4 0l4 44l-2 44H3l1-44zM32 46h4l1 44h-3zM6.5 68H33v2.5H6.5z"/>
  <path class="tone" d="M3 6l4 .5l2 22l-4 .5z"/>
  <rect class="wood" x="3" y="43" width="35" height="4.5" rx="2"/>
}

pub view Stove() {
  <path class="iron" d="M4 83h6v5H4zM50 83h6v5h-6z"/>
  <rect class="white" y="2" width="60" height="83" rx="2"/>
  <rect class="iron" width="60" height="4" rx="1"/>
  <path class="line" d="M0 18H60M0 70H60"/>
  for x in 10..=50 by 10 { <circle class="iron" cx={x} cy="11" r="2.6"/> }
  <rect class="tone" x="5" y="22" width="50" height="44" rx="3"/>
  <rect class="iron" x="12" y="34" width="36" height="24" rx="3"/>
  <rect class="glow flat" x="15" y="37" width="30" height="18" rx="2"/>
  <path class="crust" d="M21 50q9-10 18 0zM19 50h22l-2 3H21z"/>
  <rect class="steel" x="10" y="26" width="40" height="2.5" rx="1.2"/>
  <rect class="steel" x="22" y="75" width="16" height="2.5" rx="1.2"/>
}

// The carcass and worktop that the counter and the sink share.
view Unit(width: Int) {
  <rect class="iron" x="4" y="82" width={width - 8} height="6"/>
  <rect class="paint" x="1.5" y="4" width={width - 3} height="80"/>
  <rect class="shade" x="1.5" y="4" width={width - 3} height="3"/>
  <rect class="wood" width={width} height="4.5" rx="1"/>
}

pub view Counter() {
  <Unit width={56}/>
  for y in 10..=58 by 24 {
    <rect class="paint" x="6" y={y} width="44" height="21" rx="1"/>
    <rect class="shine" x="9" y={y + 3} width="38" height="15"/>
    <path class="brass" d="M23 {y + 12}a5 4.5 0 0 1 10 0z"/>
  }
}

pub view Sink() {
  <Unit width={108}/>
  for x in 6..=80 by 74 {
    <rect class="paint" x={x} y="10" width="22" height="69" rx="1"/>
    <rect class="shine" x={x + 3} y="13" width="16" height="63"/>
  }
  <circle class="brass" cx="24" cy="30" r="1.8"/>
  <circle class="brass" cx="84" cy="30" r="1.8"/>
  <path
    class="tone"
    d="M32 26h44v54q-2.75 3-5.5 0t-5.5 0t-5.5 0t-5.5 0t-5.5 0t-5.5 0t-5.5 0t-5.5 0z"
  />
  <path class="folds" stroke-width="52" d="M34 53H76"/>
  <path class="white" d="M30 0h48v22q0 5-5 5H35q-5 0-5-5z"/>
  <path class="tone" d="M58 0h12v19H58z"/>
  <path class="piping" d="M58.5 13h11M58.5 16h11"/>
}

pub view Fridge() {
  <path class="iron" d="M7 140h7v6H7zM48 140h7v6h-7z"/>
  <rect class="tone" width="62" height="142" rx="7"/>
  <rect class="shine" x="4" y="6" width="4" height="130" rx="2"/>
  <path class="line" d="M0 44H62M1 132H61"/>
  <rect class="steel" x="51" y="20" width="3.5" height="18" rx="1.7"/>
  <rect class="steel" x="51" y="50" width="3.5" height="28" rx="1.7"/>
  <rect class="steel" x="23" y="12" width="16" height="3" rx="1.5"/>
  <g transform="rotate(-6 25 66)">
    <rect class="white" x="14" y="55" width="21" height="24"/>
    <circle class="lemon" cx="29" cy="62" r="2.5"/>
    <path class="red" d="M18 76v-7l4.5-4l4.5 4v7z"/>
    <circle class="leaf" cx="24" cy="55" r="1.7"/>
  </g>
  <g transform="rotate(7 36 97)">
    <rect class="lemon" x="29" y="89" width="14" height="16"/>
    <path class="line" d="M32 95h8M32 98h6M32 101h7"/>
    <circle class="red" cx="36" cy="89" r="1.7"/>
  </g>
}
