// The sign above the barbers, which shows what's being heard.
import ./game
import ./loudness
import ./playback
import ./preferences
import ./pulses { Pipe, pipe_pitch, singers_on }
import ./ribbon
import ./round { Round }
import ./slide { Slide }
import ./sounds
import ./words

const width = 560.0
const ribbon_height = 56.0

pub view Marquee() {
  <g transform="translate(120 66)">
    <rect class="sign" x="-22" y="-54" width={width + 44.0} height="102" rx="14"/>
    <rect class="bulbs" x="-22" y="-54" width={width + 44.0} height="102" rx="14" pathLength="60"/>
    if playback.cue is some(:chord) {
      <Banner top="Listen to it churn" bottom="“Aaaaaaaaaaah!”"/>
    } else if game.sign is :blend(pipe) {
      <Blend pipe={pipe}/>
    } else if game.sign is :slide {
      <text class="caption" x={width / 2.0} y="-29">
        {slide_caption(game.performed, playback.is_sliding)}
      </text>
      <g transform="translate(0 9)"><Slide sung={game.performed} width={width}/></g>
    } else {
      <Banner top="Four barbers hold one enormous chord" bottom="Something in it is sour"/>
    }
  </g>
}

fn slide_caption(sung: Round, is_sliding: Bool) -> Str {
  if is_sliding { return "Here it comes…" }
  if sung.rings() { "Locked and ringing" } else { "Somebody's still off" }
}

view Banner(top: Str, bottom: Str) {
  <text class="caption" x={width / 2.0} y="-18">{top}</text>
  <text class="headline" x={width / 2.0} y="22">{bottom}</text>
}

// The loudness of the pipe and the singers who meet it, all mixed together.
view Blend(pipe: Pipe) {
  live show = game.round.show
  live tones = sounds.breath(@show, preferences.octave, game.round.errors, pipe).tones
  live levels = ribbon.sample(
    480,
    moment => loudness.of_blend(@tones, pipe_pitch(@show, preferences.octave, pipe), moment),
  )
  live throbs = singers_on(@show, pipe.note).size
  live caption = "What you hear at {words.pipe(@show, preferences.octave, pipe)}"
    + (if @throbs > 1 { ": {@throbs} voices at once" } else { "" })
  live is_sounding = playback.blown == some(pipe)
  live heard = if @is_sounding { width * playback.breath_progress } else { width }

  <text class="caption" x={width / 2.0} y="-29">{@caption}</text>
  <line class="rail" x2={width} y1="9" y2="9"/>
  <svg y="-21" width={@heard} height="60">
    <polygon
      class="blend"
      transform="translate(0 30)"
      points={ribbon.outline(@levels, width, ribbon_height)}
    />
  </svg>
  if @is_sounding {
    <line class="needle" x1={@heard} x2={@heard} y1="-21" y2="39"/>
  }
}
