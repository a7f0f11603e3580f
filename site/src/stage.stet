// The four barbers on their stage.
import ./barber { Barber, Mood }
import ./playback
import ./scenery
import ./tuning { Singer }

// Where the middle of a singer's face is.
table place_of(singer: Singer) -> (Int, Int) {
  :bass     => (160, 236)
  :baritone => (328, 214)
  :lead     => (486, 228)
  :tenor    => (644, 250)
}

live mood: Mood = if playback.cue is none { :resting } else { :singing }

pub view Stage() {
  <svg
    id="stage"
    viewBox="0 0 {scenery.width} {scenery.height}"
    role="img"
    aria-label="Four barbers on a stage"
  >
    <barber.Stripes/>
    <scenery.Backdrop is_ringing={false}/>
    for singer in Singer.all {
      (x, y) = place_of(singer)
      <g transform="translate({x} {y})"><Barber singer={singer} mood={@mood} voice={0.0}/></g>
    }
    <scenery.Apron/>
    for singer in Singer.all {
      <text class="name {singer.name}" x={place_of(singer).0} y="409">{singer.label}</text>
    }
  </svg>
}
