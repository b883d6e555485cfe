// A member's head and shoulders. The hat shows their party, and the face shows their vote.
import ../rules/members { Interest, Member }
import ../rules/voting { Vote }

table mouth(vote: Vote) -> Str {
  :aye     => "M-5 6 Q0 12 5 6"
  :abstain => "M-4 8 H4"
  :no      => "M-5 10 Q0 4 5 10"
}

table brows(vote: Vote) -> Str {
  :aye     => "M-8 -4 Q-5 -6 -3 -4.5 M8 -4 Q5 -6 3 -4.5"
  :abstain => "M-8 -2 H-2.5 M8 -2 H2.5"
  :no      => "M-8 -5.5 L-2.5 -3 M8 -5.5 L2.5 -3"
}

// A portrait for use outside the chamber diagram.
pub view Cameo(member: Member, vote: Vote) {
  <svg viewBox="-33 -34 66 66" aria-hidden="true"><Portrait member={member} vote={vote}/></svg>
}

// It fills a circle of radius 30 around the origin.
pub view Portrait(member: Member, vote: Vote) {
  <g class="party-{member.loves.name} vote-{vote.name} skin-{member.looks % 5} hair-{member.looks / 5 % 4}">
    <circle class="backdrop" r="30"/>
    <path class="coat" d="M-20 22.4 Q-17 13 0 13 Q17 13 20 22.4 A30 30 0 0 1 -20 22.4"/>
    <path fill="#fff8e8" d="M-6 14 L0 26 L6 14Z"/>
    match member.looks / 20 % 3 {
      0 => <path class="hair" d="M-14 -9 Q-21 6 -16 14 H16 Q21 6 14 -9Z"/>
      1 => <path class="hair" d="M-12 -9 a6.5 6.5 0 1 0 0 12 H12 a6.5 6.5 0 1 0 0 -12Z"/>
      else => <path class="hair" d="M-14 -9 L-16 3 H16 L14 -9Z"/>
    }
    <ellipse class="skin" cy="1" rx="13" ry="14.5"/>
    <path class="eyes" d="M-5 0 v0.1 M5 0 v0.1"/>
    <path class="line" d="{brows(vote)} {mouth(vote)}"/>
    match member.looks / 60 % 5 {
      0 => <path class="glass" d="M-1 0 a4 4 0 1 0 0 0.1 H1 a4 4 0 1 0 0 -0.2"/>
      1 => <path class="glass" d="M9.5 0 a4.5 4.5 0 1 0 0 0.1 V15"/>
      else => {}
    }
    <Hat party={member.loves}/>
  </g>
}

view Hat(party: Interest) {
  match party {
    :farms => {
      <path
        fill="#f0d582"
        d="M-23 -8 Q-17 -14 -11 -14 Q-11 -25 0 -25 Q11 -25 11 -14 Q17 -14 23 -8Z"
      />
      <path class="coat" d="M-11 -17 H11 V-13 H-11Z"/>
    }
    :ships => {
      <path fill="#fff" d="M-13 -12 L-18 -20 Q0 -28 18 -20 L13 -12Z"/>
      <path class="coat" d="M-13 -14 H13 L15 -8 H-15Z"/>
    }
    :mills => {
      <path fill="#2b2530" d="M-18 -8 V-11 H-11 L-12 -31 H12 L11 -11 H18 V-8Z"/>
      <path fill="#eaa468" d="M-11 -16 H11 V-12 H-11Z"/>
    }
    :books => {
      <path class="coat" d="M-12 -8 V-16 L-22 -19 L0 -27 L22 -19 L12 -16 V-8Z"/>
      <path fill="none" stroke="#f2c14e" stroke-width="1.5" d="M0 -20 L17 -18 V-8"/>
    }
    :fairs => {
      <path
        class="coat"
        d="M-13 -8 Q-13 -18 -22 -19 Q-11 -27 -5 -18 L0 -30 L5 -18 Q11 -27 22 -19 Q13 -18 13 -8Z"
      />
      <path class="bells" d="M-22 -19 v0.1 M0 -30 v0.1 M22 -19 v0.1"/>
    }
  }
}
