// The parts of the stage that don't depend on the game.
import ./tuning

pub const width = 800
pub const height = 420

const floor = 384

pub view Backdrop(is_ringing: Bool) {
  <radialGradient id="limelight" cy="0.7" r="0.7">
    <stop offset="0" stop-color="#4d96a0"/>
    <stop offset="1" stop-color="#1b4653"/>
  </radialGradient>
  <rect width={width} height={height} fill="url(#limelight)"/>
  <g class.ringing={is_ringing} transform="translate({width / 2} {floor})">
    <circle class="glow" r="560"/>
    <g class="rays">
      for ray in 0..18 {
        <path d="M0 0 L-50 -600 H50 Z" transform="rotate({20 * ray})"/>
      }
    </g>
    if is_ringing {
      for ring in 0..4 {
        <circle class="ring" r="520" style.animation-delay="{600 * ring}ms"/>
      }
    }
  </g>
  <Wing/>
  <g transform="translate({width} 0) scale(-1 1)"><Wing/></g>
}

// A curtain, with a barber's pole in front of it.
view Wing() {
  <path class="curtain" d="M0 0 H74 Q70 130 18 200 Q40 300 34 {floor} H0 Z"/>
  <path class="folds" d="M22 0 Q22 120 6 196 M48 0 Q46 120 12 198 M10 204 Q20 300 16 {floor}"/>
  <svg x="22" y="226" width="24" height="130">
    <rect class="pole" width="24" height="130"/>
    <g class="spiral">
      for stripe in -2..8 {
        <path class.blue={stripe % 2 == 0} d="M0 {22 * stripe} l24 -16 v11 l-24 16 Z"/>
      }
    </g>
    <rect class="shine" x="4" width="5" height="130"/>
  </svg>
  <circle class="brass" cx="34" cy="210" r="10"/>
  <rect class="brass" x="18" y="217" width="32" height="10" rx="3"/>
  <rect class="brass" x="18" y="355" width="32" height="30" rx="3"/>
}

// The multipliers are only there to scatter the pieces.
pub view Confetti() {
  for piece in 0..48 {
    <g transform="translate({piece * 131 % width} -20)">
      <rect
        class="confetti {tuning.Singer.all[piece % 4].name}"
        width="11"
        height="6"
        style.animation-delay="{piece * 379 % 2600}ms"
        style.animation-duration="{2400 + piece * 211 % 1400}ms"
      />
    </g>
  }
}

pub view Apron() {
  <rect class="apron" y={floor} width={width} height={height - floor}/>
  <rect class="brass" y={floor - 2} width={width} height="4"/>
}
