// The sign above the barbers, which shows what's being heard.
import ./game
import ./loudness
import ./playback
import ./preferences
import ./pulses { singers_on }
import ./ribbon
import ./round { Round }
import ./scene { Breath }
import ./slide { Slide }
import ./words

const width = 560.0
const ribbon_height = 56.0

pub view Marquee() {
  <g transform="translate(120 66)">
    <rect class="sign" x="-22" y="-54" width={width + 44.0} height="102" rx="14"/>
    <rect class="bulbs" x="-22" y="-54" width={width + 44.0} height="102" rx="14" pathLength="60"/>
    match scene.sign {
      :welcome => <Banner
        top="Four barbers hold one enormous chord"
        bottom="Something in it is sour"
      />
      :chord => <Banner top="Listen to it churn" bottom="“Aaaaaaaaaaah!”"/>
      :blend(breath) => <Blend breath={breath}/>
      :performance(sung, is_sliding) => {
        <text class="caption" x={width / 2.0} y="-29">{slide_caption(sung, is_sliding)}</text>
        <g transform="translate(0 9)"><Slide sung={sung} width={width}/></g>
      }
    }
  </g>
}

fn slide_caption(sung: Round, is_sliding: Bool) -> Str {
  if is_sliding { return "Here it comes…" }
  if sung.rings() { "Locked and ringing" } else { "Somebody's still off" }
}

view Banner(top: Str, bottom: Str) {
  <text class="caption" x={width / 2.0} y="-18">{top}</text>
  <text class="headline" x={width / 2.0} y="22">{bottom}</text>
}

// The loudness of the pipe and the singers who meet it, all mixed together.
view Blend(breath: Breath) {
  live show = game.round.show
  live levels = ribbon.sample(480, moment => loudness.of_blend(breath.sound, moment))
  live throbs = singers_on(@show, breath.pipe.note).size
  live caption = "What you hear at {words.setting(@show, preferences.octave, breath.pipe)}"
    + (if @throbs > 1 { ": {@throbs} voices at once" } else { "" })
  live is_sounding = playback.blown == some(breath.pipe)
  live drawn_width = if @is_sounding { width * playback.breath_progress } else { width }

  <text class="caption" x={width / 2.0} y="-29">{@caption}</text>
  <line class="rail" x2={width} y1="9" y2="9"/>
  <svg y="-21" width={@drawn_width} height="60">
    <polygon
      class="blend"
      transform="translate(0 30)"
      points={ribbon.outline(@levels, width, ribbon_height)}
    />
  </svg>
  if @is_sounding {
    <line class="needle" x1={@drawn_width} x2={@drawn_width} y1="-21" y2="39"/>
  }
}
