// The four barbers on their stage.
import ./barber { Barber, Mood }
import ./game
import ./loudness
import ./marquee { Marquee }
import ./playback
import ./pulses { singers_on }
import ./scene
import ./scenery
import ./tuning { Singer }

// Where the middle of a singer's face is.
table place_of(singer: Singer) -> (Int, Int) {
  :bass     => (160, 236)
  :baritone => (328, 214)
  :lead     => (486, 228)
  :tenor    => (644, 250)
}

// The lights are on the singers whom the pipe meets, or is about to.
live lit = if game.round.is_sung and playback.blown is none {
  List<Singer>()
} else {
  singers_on(game.round.show, (playback.blown else game.pipe).note)
}

// They all move with the blend, since a mouth that followed its own throb would give him away.
live throb = if scene.pose is :humming(breath) {
  loudness.of_blend(breath.sound, playback.breath_progress)
} else {
  0.0
}

live is_ringing = scene.pose is :ringing

fn mood_of(singer: Singer) -> Mood {
  match scene.pose {
    :resting => :resting
    :humming(_) => :humming
    :singing => :singing
    :ringing => :beaming
    :sour(sung) => if sung.miss(singer) == 0 { :wincing } else { :sheepish }
  }
}

pub view Stage() {
  <svg
    id="stage"
    viewBox="0 0 {scenery.width} {scenery.height}"
    role="img"
    aria-label="Four barbers on a stage"
  >
    <barber.Stripes/>
    <scenery.Backdrop is_ringing={@is_ringing}/>
    for singer in Singer.all { <Spotlight singer={singer}/> }
    <Marquee/>
    for singer in Singer.all { <Performer singer={singer}/> }
    <scenery.Apron/>
    if @is_ringing { <scenery.Confetti/> }
    for singer in Singer.all {
      <text class="name {singer.name}" x={place_of(singer).0} y="409">{singer.label}</text>
    }
  </svg>
}

view Spotlight(singer: Singer) {
  <path
    class="spotlight {singer.name}"
    class.lit={@lit.has(singer) and mood_of(singer) is :resting | :humming}
    d="M{place_of(singer).0 - 22} 110 h44 l68 280 h-180 Z"
  />
}

view Performer(singer: Singer) {
  (x, y) = place_of(singer)
  is_lit = @lit.has(singer)

  <g
    role="presentation"
    class="performer"
    class.dim={playback.blown is not none and not is_lit}
    transform="translate({x} {y})"
    on.click={game.aim_at(singer)}
  >
    <Barber singer={singer} mood={mood_of(singer)} voice={if is_lit { @throb } else { 0.1 }}/>
  </g>
}
