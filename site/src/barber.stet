// The drawing of one barber. His origin is the middle of his face.
import ./tuning { Singer }

pub type Mood = resting | humming | singing | beaming | wincing | sheepish

// `girth` is half the width of his body, and `jowls` half that of his face.
data Build { girth: Int, jowls: Int, mustache: Literal }

fn build_of(singer: Singer) -> Build {
  match singer {
    :bass => Build { girth: 62, jowls: 43, mustache: "M0 7 C14 1 32 8 35 29 C24 22 10 24 0 19 Z" }
    :baritone => Build { girth: 42, jowls: 31, mustache: "M0 8 C8 5 18 9 22 20 L0 18 Z" }
    :lead => Build {
      girth: 52,
      jowls: 36,
      mustache: "M0 10 C10 3 20 14 31 13 C38 12 40 6 36 1 C48 6 44 22 29 22 C18 22 8 21 0 17 Z",
    }
    :tenor => Build {
      girth: 44,
      jowls: 34,
      mustache: "M1 12 C10 9 18 17 28 10 C22 21 10 19 1 17 Z",
    }
  }
}

// `voice` is how far his mouth is open while he hums, from 0 to 1.
pub view Barber(singer: Singer, mood: Mood, voice: F64) {
  live build = build_of(singer)

  <g class="barber {singer.name} {mood.name}">
    <Body girth={@build.girth}/>
    <g class="head">
      <Face jowls={@build.jowls}/>
      <Eyes mood={mood}/>
      if singer == :baritone {
        <path class="spectacles" d="M-3 -9 a11 11 0 1 0 0 .1 h6 a11 11 0 1 1 0 .1"/>
      }
      <Mouth mood={mood} voice={voice}/>
      <path class="hair" d={@build.mustache}/>
      <path class="hair" d={@build.mustache} transform="scale(-1 1)"/>
      <ellipse class="nose" cy="4" rx="8" ry="7"/>
      if mood == :sheepish { <path class="sweat" d="M44 -22 q9 14 0 17 q-9 -3 0 -17"/> }
      <Boater jowls={@build.jowls}/>
    </g>
  </g>
}

// The pattern of the barbers' vests, which has to be drawn once in their picture.
pub view Stripes() {
  <pattern id="stripes" x="4" width="16" height="8" patternUnits="userSpaceOnUse">
    <rect class="shirt" width="8" height="8"/>
  </pattern>
}

view Body(girth: Int) {
  for side in [-1, 1] {
    <g transform="scale({side} 1) translate({girth - 6} 76)">
      <g class="arm">
        <circle class="skin" cy="78" r="11"/>
        <rect class="shirt" x="-12" y="-12" width="24" height="82" rx="11"/>
        <rect class="trim" x="-12" y="18" width="24" height="7"/>
      </g>
    </g>
  }

  vest = "M-18 46 Q{-girth} 52 {-girth} 84 Q{-girth - 8} 140 {-girth} 200"
    + " H{girth} Q{girth + 8} 140 {girth} 84 Q{girth} 52 18 46 Z"

  <path class="trim" d={vest}/>
  <path class="vest" d={vest} fill="url(#stripes)"/>
  <path class="shirt front" d="M-22 44 L0 112 L22 44 Z"/>
  for y in [122, 140, 158] { <circle class="stud" cy={y} r="3.5"/> }
  <path class="trim" d="M0 62 L-19 52 V72 Z M0 62 L19 52 V72 Z"/>
  <circle class="trim" cy="62" r="5"/>
}

view Face(jowls: Int) {
  for side in [-1, 1] {
    <ellipse class="skin" cx={side * jowls} cy="0" rx="7" ry="10"/>
  }
  <rect class="skin" x={-jowls} y="-48" width={2 * jowls} height="100" rx={jowls}/>
  for side in [-1, 1] {
    <g transform="scale({side} 1)">
      <path class="hair" d="M{jowls + 1} -32 V-4 h-6 q-1 -18 -8 -28 Z"/>
      <circle class="cheek" cx={jowls - 12} cy="7" r="8"/>
    </g>
  }
}

// These are the paths of the right eyebrow, and of the right eye if it's shut.
table eye_lines(mood: Mood) -> (Literal, Literal?) {
  :resting  => ("M7 -21 q7 -4 14 0", none)
  :humming  => ("M7 -22 q7 -4 14 0", none)
  :singing  => ("M7 -25 q7 -3 14 3", "M8 -10 q6 6 12 0")
  :beaming  => ("M7 -24 q7 -5 14 0", "M8 -7 q6 -9 12 0")
  :wincing  => ("M6 -17 l15 -7", "M20 -14 l-11 5 l11 4")
  :sheepish => ("M7 -26 l14 6", none)
}

view Eyes(mood: Mood) {
  (brow, shut_eye) = eye_lines(mood)

  for side in [-1, 1] {
    <g transform="scale({side} 1)">
      <path class="brow" d={brow}/>
      if shut_eye is some(line) {
        <path class="line" d={line}/>
      } else {
        <ellipse class="eye" cx="14" cy="-9" rx="3.4" ry="4.4"/>
      }
    </g>
  }
}

view Mouth(mood: Mood, voice: F64) {
  match mood {
    :resting => <path class="line" d="M-9 30 q9 7 18 0"/>
    :humming => {
      // The last digits of a blend depend on the order of its voices, so they're left out.
      (width, height) = ((4.0 + 5.0 * voice).to_fixed(2), (2.0 + 11.0 * voice).to_fixed(2))
      <ellipse class="mouth" cy="30" rx={width} ry={height}/>
    }
    :singing | :beaming => {
      <ellipse class="mouth" cy="30" rx="13" ry="16"/>
      <ellipse class="tongue" cy="40" rx="8" ry="5"/>
    }
    :wincing => <rect class="teeth" x="-12" y="26" width="24" height="9" rx="4"/>
    :sheepish => <path class="line" d="M-12 33 q4 -6 8 0 t8 0 t8 0"/>
  }
}

view Boater(jowls: Int) {
  <g class="boater">
    <rect class="straw" x={-jowls + 1} y="-66" width={2 * jowls - 2} height="30" rx="5"/>
    <rect class="trim" x={-jowls + 1} y="-52" width={2 * jowls - 2} height="12"/>
    <rect class="straw" x={-jowls - 20} y="-41" width={2 * jowls + 40} height="9" rx="4.5"/>
  </g>
}
