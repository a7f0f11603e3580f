// One throb, drawn across a whole breath as a string of beads with a bead for each pulse.
import ./loudness
import ./ribbon

const width = 400.0
const height = 28.0

// `progress` is how much of the breath has been heard.
pub view Strand(count: Int, progress: F64, is_numbered: Bool) {
  // The points fall on each pulse's ends, which keeps the gaps between the beads crisp.
  live parts = 24 * max(count, 1)
  live levels = ribbon.sample(@parts, moment => loudness.of_throb(count, moment))
  live points = ribbon.outline(@levels, width, height - 2.0)
  live label = if count == 0 { "A steady tone" } else { count.with_noun("pulse", "pulses") }

  <svg class="strand" viewBox="0 0 {width} {height}" role="img" aria-label={@label}>
    <line x2={width} y1={height / 2.0} y2={height / 2.0}/>
    <svg class="heard" width={width * progress} height={height}>
      <g transform="translate(0 {height / 2.0})">
        <polygon class.steady={count == 0} points={@points}/>
        if count == 0 { <text x={width / 2.0}>"steady"</text> }
        for pulse in 1..=count if is_numbered {
          <text x={width * (F64(pulse) - 0.5) / F64(count)}>"{pulse}"</text>
        }
      </g>
    </svg>
  </svg>
}
