// A graph of the four pitches through a performance. They meet on one line if the chord locks.
import ./playback
import ./round { Round }
import ./sounds { performance_seconds }
import ./synth { scoop_end, scoop_start }
import ./tuning { Singer }

const reach = 27.0

// True pitch is at y = 0, and sharp is above it.
pub view Slide(sung: Round, width: F64) {
  live is_sounding = playback.cue is some(:take | :encore)
  live x_per_second = width / F64(performance_seconds)
  live drawn_width = if @is_sounding { @x_per_second * playback.seconds } else { width }
  live (start, end) = (@x_per_second * scoop_start, @x_per_second * scoop_end)

  <line class="rail" x2={width}/>
  <text x="-4" y="-14">"♯"</text>
  <text x="-4" y="24">"♭"</text>
  <svg y="-32" width={@drawn_width} height="64">
    <g transform="translate(0 32)">
      for singer in Singer.all {
        from = height_of(sung, sung.errors.steps(singer))
        to = height_of(sung, sung.miss(singer))
        points = "0,{from} {@start},{from} {@end},{to} {width},{to}"
        <polyline class="pitch {singer.name}" points={points}/>
        <polyline class="dots {singer.name}" points={points}/>
      }
      if sung.rings() { <line class="locked" x1={@end} x2={width}/> }
    </g>
  </svg>
}

// The graph is scaled so that the furthest pitch just fits.
fn height_of(sung: Round, error: Int) -> Int {
  distances =
    Singer.all.map(singer => max(sung.errors.steps(singer).abs(), sung.miss(singer).abs()))
  furthest = max(distances.max() else 0, 1)
  (-reach * F64(error) / F64(furthest)).round().to_int_clamped()
}
