// How to play, with a singer to experiment on.
import icons { Icon }
import widgets/dialog
import ./playback
import ./preferences
import ./pulses { Pipe, reading }
import ./shows { Show }
import ./sounds
import ./strand { Strand }
import ./tuning { Steps, Tuning, max_error }
import ./words

pub view Guide(on.close) {
  fn close() {
    stop_example()
    on.close()
  }

  <dialog.Dialog class="guide" aria-labelledby="guide-title" on.close={close()}>
    <h2 id="guide-title">"How to play"</h2>
    <p>
      "Two pitches that are nearly the same throb, and the further apart they are, the faster. "
      <strong>
        "You get one pulse in a breath for each step between the singer and the pipe."
      </strong>
    </p>
    <Example/>
    <ol>
      <li>
        <strong>"Blow the pipe and count. "</strong>
        "Three pulses could be three flat or three sharp."
      </li>
      <li>
        <strong>"Bend it and blow again. "</strong>
        "Fewer pulses means that you moved toward him."
      </li>
      <li>
        <strong>"Mind the overtones. "</strong>
        "“Bass ×2” is twice as far off as the Bass is. Singers who share a note each make a throb, "
        "and the notebook draws those slowest first, without names."
      </li>
      <li>
        <strong>"Pencil in your working. "</strong>
        "Switch on “Use the pencil” and press each mark that a singer might be, or press it again "
        "to rub it out. Pencil marks are never sung, so switch it off to choose."
      </li>
      <li>
        <strong>"Check it, for no breath. "</strong>
        "“Check my working” says which pencil marks your breaths rule out and why, and whether "
        "you've left out one that's possible. It knows only what you've heard."
      </li>
      <li>
        <strong>"Mark who's off, and sing. "</strong>
        "Nobody is more than {max_error} steps off. Get all four right and the chord rings."
      </li>
    </ol>
    <p class="aside">
      "A step is a quarter of a hertz, and a breath is four seconds. Headphones make it lovelier, "
      "but every pulse is drawn, so you can play in silence. If a small speaker loses the low "
      "notes, switch on “Octave up”. Everything sounds an octave higher, with the same pulses."
    </p>
    <footer><button class="primary" on.click={close()}>"Got it"</button></footer>
  </dialog.Dialog>
}

fn stop_example() {
  if playback.cue is some(:example) { _ = playback.stop() }
}

view Example() {
  var error: Steps = -3

  live pipe = Pipe { note: Show.bad_apple.note_of(:lead) }
  live errors = Tuning { lead: @error }
  live progress = if playback.cue is some(:example) { playback.breath_progress } else { 1.0 }

  <div class="example">
    <Strand count={reading(:bad_apple, @errors, @pipe)[0]} progress={@progress} is_numbered={true}/>
    <label>
      <span>"Try it. This singer is " <strong>{words.error(@error)}</strong> "."</span>
      <input
        type="range"
        aria-label="The singer's error"
        aria-valuetext={words.error(@error)}
        min={-max_error}
        max={max_error}
        value={edit @error}
        on.input={stop_example()}
      />
    </label>
    <button
      disabled={not playback.can_stop}
      on.click={playback.play(
        :example,
        sounds.breath(:bad_apple, preferences.octave, @errors, @pipe),
      )}
    >
      <Icon name={icons.play}/>
      "Listen"
    </button>
  </div>
}
