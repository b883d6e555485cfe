// The great work. It starts as a blueprint, and is painted from the ground up as it's paid for.
import ../rules/bills { Work }

const stars =
  "M-120 -80h0 M-84 -128h0 M-50 -104h0 M-22 -154h0 M44 -150h0 M104 -112h0 M128 -64h0 M-146 -44h0"

// It fits the well of the chamber, from -172 to 172 across and from -172 to 32 down.
pub view Monument(work: Work, percent: Int) {
  <g class="blueprint"><Scene work={work}/></g>
  <g class="painted {work.name}" style.clip-path="inset({100 - percent}% 0 0)">
    <Scene work={work}/>
  </g>
}

pub view Postcard(work: Work, percent: Int = 100) {
  <svg viewBox="-174 -174 348 208" aria-hidden="true">
    <Monument work={work} percent={percent}/>
  </svg>
}

view Scene(work: Work) {
  <path class="sky" d="M-172 32 V0 A172 172 0 0 1 172 0 V32Z"/>
  <path class="haze" d="M-130 20 V0 A130 110 0 0 1 130 0 V20Z"/>
  <path class="haze" d="M-88 20 V0 A88 66 0 0 1 88 0 V20Z"/>
  match work {
    :lighthouse => <Lighthouse/>
    :viaduct => <Viaduct/>
    :observatory => <Observatory/>
  }
}

view Lighthouse() {
  <path class="stars" d={stars}/>
  <path class="beam" d="M0 -116 L-112 -130 L-146 -90Z M0 -116 L112 -130 L146 -90Z"/>
  <path
    class="water"
    d="M-172 2 q21.5 -9 43 0 t43 0 t43 0 t43 0 t43 0 t43 0 t43 0 t43 0 V32 H-172Z"
  />
  <path class="ground" d="M-72 32 L-56 8 L-38 -6 H62 L76 10 L92 32Z"/>
  <path class="stone" d="M-23 -6 L-13 -102 H13 L23 -6Z M23 -6 V-26 H56 V-6Z"/>
  <path class="red" d="M-21 -26 L-19 -45 H19 L21 -26Z M-17 -64 L-15 -83 H15 L17 -64Z"/>
  <path class="red" d="M-15 -126 L0 -144 L15 -126Z M21 -26 L28 -39 H52 L60 -26Z"/>
  <path class="lamp" d="M-10 -106 V-126 H10 V-106Z M35 -20 h9 v8 h-9Z"/>
  <path class="iron" d="M-19 -101 V-107 H19 V-101Z M-5 -6 V-16 a5 5 0 0 1 10 0 V-6Z"/>
  <path class="stone" d="M-118 -8 V-48 L-96 -8Z M-122 -8 V-38 L-138 -8Z"/>
  <path class="red" d="M-142 -5 H-94 L-102 7 H-134Z"/>
}

view Viaduct() {
  <circle class="lamp" cx="84" cy="-104" r="17"/>
  <path class="hills" d="M-172 32 V0 L-96 -48 L-30 -8 L50 -40 L172 0 V32Z"/>
  <path class="water" d="M-60 32 Q-10 14 -22 0 Q30 12 50 32Z"/>
  for arch in 0..7 {
    <path class="stone" d="M{46 * arch - 161} 26 V-58 h46 V26 h-7 V-28 a16 16 0 0 0 -32 0 V26Z"/>
  }
  <path
    class="ground"
    d="M-172 32 V0 Q-172 -30 -162 -58 Q-120 16 -34 32Z M172 32 V0 Q172 -30 162 -58 Q120 16 34 32Z"
  />
  <path
    class="iron"
    d="M-161 -56 V-61 H161 V-56Z M2 -63 V-88 H18 V-79 H36 V-92 H44 V-79 H48 L54 -63Z"
  />
  for car in 0..3 {
    <path class="red" d="M{38 * car - 112} -63 v-20 h34 v20Z"/>
    <path class="lamp" d="M{38 * car - 107} -72 v-7 h9 v7Z m15 0 v-7 h9 v7Z"/>
  }
  for puff in 0..4 {
    <circle class="stone" cx={36 - 19 * puff} cy={-101 - 9 * puff} r={5 + 2 * puff}/>
  }
}

view Observatory() {
  <path class="stars" d={stars}/>
  <path class="lamp" d="M-88 -108 a19 19 0 1 0 20 26 a17 17 0 0 1 -20 -26Z"/>
  <path class="hills" d="M-172 32 V0 L-124 -34 L-70 4 L116 -42 L172 0 V32Z"/>
  <path class="ground" d="M-172 32 Q-100 2 -84 2 H84 Q100 2 172 32Z"/>
  <path class="lamp" d="M10 -88 L62 -138 L77 -120 L20 -76Z"/>
  <path class="water" d="M-48 -54 A48 50 0 0 1 48 -54Z"/>
  <path class="iron" d="M4 -104 Q22 -86 22 -54 H34 Q34 -86 16 -101Z"/>
  <path class="stone" d="M-80 4 V-26 H-48 V-50 H48 V-26 H80 V4Z"/>
  <path class="red" d="M-53 -48 v-8 H53 v8Z M-84 -24 v-7 H-48 v7Z M84 -24 v-7 H48 v7Z"/>
  <path class="iron" d="M-9 4 V-20 a9 9 0 0 1 18 0 V4Z"/>
  for x in [-69, -35, 25, 59] { <path class="lamp" d="M{x} -5 v-10 a5 5 0 0 1 10 0 v10Z"/> }
}
