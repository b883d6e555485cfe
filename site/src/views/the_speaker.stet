// The player: glum under the wig of office, or beaming in a gardening hat.
pub view TheSpeaker(is_free: Bool = false) {
  <svg viewBox="-60 -60 120 120" aria-hidden="true">
    <circle
      r="58"
      fill={if is_free { "#8cc7e8" } else { "#7a2230" }}
      stroke="#f2c14e"
      stroke-width="3"
    />
    <path
      fill={if is_free { "#52681a" } else { "#1b1826" }}
      d="M-40 40 Q-34 22 0 22 Q34 22 40 40 A56.5 56.5 0 0 1 -40 40"
    />
    if not is_free {
      <path fill="#fff" d="M-4 24 L-11 48 H-2 L0 32 L2 48 H11 L4 24Z"/>
    }
    <ellipse fill="#e8b88e" cy="-3" rx="24" ry="29"/>
    if is_free {
      <path class="line" d="M-15 -4 q5 -6 10 0 M5 -4 q5 -6 10 0 M-11 9 Q0 22 11 9"/>
      <path
        fill="#f0d582"
        d="M-45 -16 Q-34 -28 -21 -28 Q-21 -48 0 -48 Q21 -48 21 -28 Q34 -28 45 -16Z"
      />
      <path fill="#c8443a" d="M-21 -33 H21 V-26 H-21Z"/>
    } else {
      <path
        class="line"
        d="M-16 -6 H-5 M5 -6 H16 M-8 16 Q0 11 8 16 M-16 -12 L-6 -15 M16 -12 L6 -15"
      />
      <path fill="#2a1a12" d="M-11 -6 a3 4 0 0 0 6 0 M10 -6 a3 4 0 0 0 6 0"/>
      <Wig/>
    }
  </svg>
}

view Wig() {
  <g class="wig" transform="rotate(-6)">
    <path d="M-30 -16 Q-32 -46 0 -46 Q32 -46 30 -16 Q0 -30 -30 -16Z"/>
    for curl in 0..5 {
      for side in [-1, 1] {
        <ellipse cx={side * (29 + curl)} cy={11 * curl - 17} rx="10" ry="7"/>
      }
    }
  </g>
}
