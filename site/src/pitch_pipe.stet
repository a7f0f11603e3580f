// The controls for setting the pitch pipe and blowing it.
import ./game
import ./playback
import ./preferences
import ./pulses { Pipe, bends, singers_on }
import ./shows { Show }
import ./words

pub view PitchPipe() {
  live show = game.round.show

  <section class="paper" aria-labelledby="pipe-title">
    <header>
      <h2 id="pipe-title">"Pitch pipe"</h2>
      <Breaths left={game.round.breaths_left()} total={@show.breaths}/>
    </header>
    <div class="choices" role="radiogroup" aria-label="Note">
      for note in @show.pipe_notes() {
        <label class="choice note" class.chosen={game.pipe.note == note}>
          <input
            type="radio"
            name="note"
            checked={game.pipe.note == note}
            on.change={game.choose_note(note)}
          />
          <strong>{words.note_name(@show, preferences.octave, note)}</strong>
          <Voices show={@show} note={note}/>
        </label>
      }
    </div>
    <div class="mouthpiece">
      <span id="bend-title">"Bend"</span>
      <div class="choices" role="radiogroup" aria-labelledby="bend-title">
        for bend in bends {
          <label class="choice" class.chosen={game.pipe.bend == bend}>
            <input
              type="radio"
              name="bend"
              checked={game.pipe.bend == bend}
              on.change={game.bend_pipe(bend)}
            />
            {words.bend(bend)}
            <small>
              {words.frequency(@show, preferences.octave, Pipe { note: game.pipe.note, bend })}
            </small>
          </label>
        }
      </div>
      <button
        id="blow"
        class="primary"
        disabled={not playback.can_stop or not game.round.can_blow(game.pipe)}
        on.click={game.blow(game.pipe)}
      >
        <Dial/>
        {@blow_label}
      </button>
    </div>
  </section>
}

live blow_label = if game.round.has_tried(game.pipe) {
  "Hear again"
} else if game.round.breaths_left() == 0 {
  "Out of breath"
} else {
  "Blow"
}

// The singers whom the pipe meets on this note.
pub view Voices(show: Show, note: Int) {
  <span class="voices">
    for singer in singers_on(show, note) {
      <span class="voice {singer.name}">{words.voice(show, singer, note)}</span>
    }
  </span>
}

view Breaths(left: Int, total: Int) {
  <p class="breaths">
    "{left.with_noun("breath", "breaths")} left"
    for breath in 0..total { <i class.spent={breath >= left}></i> }
  </p>
}

// A round pitch pipe, which turns as it's set.
view Dial() {
  live turn = -45 * game.pipe.note - 12 * game.pipe.bend

  <svg class.blown={playback.blown is not none} viewBox="-20 -20 40 40" aria-hidden="true">
    <g style.transform="rotate({@turn}deg)">
      <circle class="rim" r="19"/>
      <circle class="plate" r="10"/>
      <path d="M0 -7 L4 3 H-4 Z"/>
      for hole in 0..8 { <circle cy="-14.5" r="2" transform="rotate({45 * hole})"/> }
    </g>
  </svg>
}
