// Things that stand on a shelf, a worktop or the table, drawn in the same way as the furniture.

pub view Tap() {
  <path class="brass" d="M6 20V7a6.5 6.5 0 0 1 13 0v2h-3V7a3.5 3.5 0 0 0-7 0v13z"/>
  <path class="brass" d="M1 20v-4h3v4zM11 20v-4h3v4z"/>
  <path class="white" d="M0 14h5v2H0zM10 14h5v2h-5z"/>
}

pub view Kettle() {
  <path class="line" stroke-width="1.6" d="M4 12C2-2 18-2 16 12"/>
  <path class="tone" d="M17 15l5-7l2 1l-4 11z"/>
  <circle class="iron" cx="10" cy="7" r="1.4"/>
  <path class="tone" d="M0 22q0-14 10-14t10 14z"/>
  <path class="shine" d="M3 19q0-6 4-8q-2 4-2 8z"/>
}

pub view Pot() {
  <rect class="iron" y="7" width="26" height="2.5" rx="1"/>
  <circle class="iron" cx="13" cy="1.6" r="1.6"/>
  <path class="copper" d="M3 5.5q10-6 20 0zM3 5.5h20V17q0 2-2 2H5q-2 0-2-2z"/>
  <rect class="shine" x="5.5" y="7.5" width="2.5" height="9" rx="1"/>
}

pub view Toaster() {
  <path class="crust" d="M6 6V3q-2-3 5-3t5 3v3z"/>
  <path class="iron" d="M21 8h3v2h-3z"/>
  <path class="steel" d="M0 17V9q0-5 5-5h12q5 0 5 5v8z"/>
  <path class="line" d="M4 9.5h14M4 12h14M0 15h22"/>
}

pub view Bread() {
  <path class="crust" d="M2 10.5Q1 0 13 0t11 10.5z"/>
  <path class="piping" d="M7 6l2-3M12 6l2-3.5M17 6.5l2-3"/>
  <rect class="wood-dark" y="10.5" width="26" height="2.5" rx="1"/>
}

pub view Teapot() {
  <path class="line" stroke-width="1.5" d="M6 7C-1 5-1 15 6 14"/>
  <path class="tone" d="M19 10q3 0 4-5h3q-1 9-7 10z"/>
  <circle class="white" cx="12.5" cy="1.6" r="1.6"/>
  <path class="tone" d="M8 18C1 13 4 3 12.5 3S24 13 17 18z"/>
  <path class="spots" d="M8.5 11H19"/>
  <path class="line" d="M7 5.5h11"/>
}

pub view Fruit() {
  <circle class="lemon" cx="14" cy="4.3" r="4.3"/>
  <circle class="red" cx="7.5" cy="7.5" r="4.5"/>
  <circle class="leaf" cx="20.5" cy="7.5" r="4.5"/>
  <circle class="orange" cx="14" cy="9" r="4"/>
  <path class="white" d="M0 9.5h28q-2 6-10 6.5l1 2H9l1-2q-8-.5-10-6.5z"/>
}

pub view Flowers() {
  <path class="line" d="M11 20V5M10 20L4 9M12 20l6-10"/>
  <path class="leaf" d="M10 18q-6 0-8-4q6-1 8 4zM12 18q6 0 8-3q-6-2-8 3z"/>
  for i, (x, y) in [(11, 4), (4, 8), (18, 9)] key i {
    <path class="red" d="M{x - 3} {y - 4}l1.5 2l1.5-2l1.5 2l1.5-2q1 7-3 7t-3-7z"/>
  }
  <path class="glass" d="M8 18h6q-1 3 2 6q1 3-2 6H8q-3-3-2-6q3-3 2-6z"/>
}

pub view Mug() {
  <path class="line" stroke-width="1.2" d="M8 2.5c4.5-1 4.5 6 0 5"/>
  <path class="tone" d="M0 0h8.5v8q0 2-2 2H2q-2 0-2-2z"/>
  <path class="piping" d="M.5 3H8"/>
}

pub view Jar() {
  <rect class="glass" y="3" width="13" height="15" rx="2.5"/>
  <rect class="tone flat" x="1.2" y="7" width="10.6" height="9.8" rx="1.5"/>
  <rect class="white flat" x="3.5" y="9.5" width="6" height="4.5"/>
  <rect class="wood" x="1.5" width="10" height="3" rx="1"/>
}

pub view Bottle() {
  <path class="bottle-green" d="M2.7 0h2.6v7Q8 8.5 8 11v12H0V11q0-2.5 2.7-4z"/>
  <path class="red" d="M2.7 0h2.6v3H2.7z"/>
  <rect class="white" y="13" width="8" height="6.5"/>
}

pub view Jug() {
  <path class="line" stroke-width="1.5" d="M11 3.5c7-1 6 10 1 10"/>
  <path class="white" d="M0 0h12q-2 5 0 9q3 6 0 11H3q-3-5 0-11q1.5-5-3-9z"/>
  <path class="tone flat" d="M2 12h10.9l.3 2H1.7zM1.8 15.5H13l-.2 1.5H2z"/>
}

pub view Bowls() {
  <path class="white" d="M0 0h19q-1 7-6 7H6Q1 7 0 0z"/>
  <path class="lemon" d="M0 3.5h19q-1 7-6 7H6q-5 0-6-7z"/>
  <path class="tone" d="M0 7h19q-1 7-6 7H6q-5 0-6-7z"/>
}

pub view Books() {
  <path class="red" d="M0 2h5v20H0z"/>
  <path class="tone" d="M5 0h6v22H5z"/>
  <path class="lemon" d="M11 4h3.5v18H11z"/>
  <path class="sea" d="M14.5 4.5l4-1l4.5 17.5l-4 1z"/>
  <path class="piping" d="M1 6h3M6 4h4M6 6.5h4M6 18h4"/>
}

pub view Herb() {
  <path class="leaf" d="M9 14Q3 6 9 0q6 6 0 14zM9 14Q0 13 0 4q8 2 9 10zM9 14q9-1 9-10q-8 2-9 10z"/>
  <path class="terracotta" d="M4 16h10l-1.5 7h-7zM3 13h12v3H3z"/>
}

pub view Radio() {
  <path class="line" d="M6 5L18 0"/>
  <rect class="tone" y="4.5" width="28" height="14.5" rx="3.5"/>
  <rect class="white" x="3" y="7.5" width="13" height="8.5" rx="1.5"/>
  <path class="line" d="M5 10h9M5 12h9M5 14h9"/>
  <circle class="brass" cx="21.7" cy="11.7" r="3.3"/>
}

pub view Cat() {
  <path class="orange" d="M17 30q10 0 10-9q0-5-3-6q-2 1 0 3q2 8-7 9z"/>
  <path class="orange" d="M3 30q-1-12 3-17h8q7 6 6 17z"/>
  <path class="white flat" d="M6 15h6q0 8-3 10q-3-2-3-10z"/>
  <path class="orange" d="M2 0l4.5 3.5h5L16 0q3 15-7 15T2 0z"/>
  <path
    class="line"
    d="M4.5 8q1.3 1.3 2.6 0M11 8q1.3 1.3 2.6 0M8 11l1 1l1-1M9 26v4M15 18l2.5-1M16 22l3-1"
  />
}
