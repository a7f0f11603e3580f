// The round that's being played, and the things that the player can do in it.
import ./backup
import ./link { Link }
import ./pencil { Candidate }
import ./playback
import ./preferences
import ./pulses { Bend, Pipe, singers_on }
import ./round { Round }
import ./saved { Moves }
import ./shows { Show }
import ./slots
import ./sounds
import ./synth { Sound }
import ./tuning { Singer, Steps, Tuning }

const seed_count = 1_000_000

// These get their real values as the page opens, before anything is shown.
pub var seed = 0
pub var round = Moves { seed: @seed }.replay(:bad_apple)
pub var pipe = first_pipe(@round.show)

// What this tab last blew, unless the quartet has changed or has performed since.
pub var latest_breath: Pipe? = none

// Whether the latest blow spent a breath, or began one again that was still on its first hearing.
pub var is_first_hearing = false

pub live pencilled = slots.pencil_marks.value.of(@round.show, @seed)

// A link can put a new quartet in the place of one that's under way.
pub live unfinished = slots.evening.value.unfinished(@round.show, @seed, slots.pencil_marks.value)

// The verdict is held back until the singers have slid to their new notes, and so is any record.
pub live has_verdict = @round.is_sung and not playback.is_in_suspense

var records_before_take = Map<Text, Int>()

pub live fewest_breaths = if playback.is_in_suspense {
  @records_before_take
} else {
  slots.evening.value.fewest_breaths
}

// Tabs that have the same quartet share its breaths, its marks and its one take.
live saved_moves = slots.evening.value.moves(@round.show, @seed)

task follow_other_tabs {
  restart on @saved_moves

  take_in_saved_moves()
}

fn take_in_saved_moves() {
  moves = @saved_moves
  if @round.is_sung or moves == Moves.of(@seed, @round) { return }
  moves.play_on(edit @round)
  if @round.is_sung { @latest_breath = none }
}

// Brings the round up to date with what other tabs have done, even if this one slept through that.
// `turn_to` and `make` begin with this, and nothing else saves.
pub fn catch_up() {
  slots.read_again()
  take_in_saved_moves()
}

fn save() {
  slots.save_round(@seed, @round)
  backup.update()
}

// The ways of getting to a quartet.
pub type Destination = linked(Link) | show(Show) | next_show(Show) | new_quartet | unfinished

pub fn turn_to(destination: Destination) {
  catch_up()
  match destination {
    :linked(link) => {
      show = link.show else slots.evening.value.current
      begin(show, link.seed else latest_seed(show))
    }
    :show(show) => if show != @round.show { begin(show, latest_seed(show)) }

    // A round that's under way is taken up again, but one that's over makes room for a new one.
    :next_show(show) => {
      latest = latest_seed(show)
      begin(
        show,
        if slots.evening.value.moves(show, latest).is_sung { fresh_seed() } else { latest },
      )
    }
    :new_quartet => begin(@round.show, fresh_seed())
    :unfinished => if @unfinished is some(earlier_seed) { begin(@round.show, earlier_seed) }
  }
}

fn fresh_seed() -> Int { Random.below(seed_count) }

fn latest_seed(show: Show) -> Int {
  slots.evening.value.rounds.get(show.name)?.seed else fresh_seed()
}

// A quartet is saved before anyone can hear it, which fixes its errors.
fn begin(show: Show, new_seed: Int) {
  if not playback.stop() { return }
  @seed = new_seed
  @round = slots.evening.value.moves(show, new_seed).replay(show)
  @pipe = first_pipe(show)
  @latest_breath = none
  save()
}

fn first_pipe(show: Show) -> Pipe { Pipe { note: show.pipe_notes()[0] } }

// The things that the player does in a round which have to be saved.
type Move =
  | blow(Pipe)
  | correct(Singer, Steps)
  | pencil(mark: Candidate, is_pencilled: Bool)
  | sing(shown: Tuning)

// Returns false, and saves nothing, for a breath that can't be blown.
fn make(move: Move) -> ignorable Bool {
  catch_up()
  match move {
    :blow(setting) => {
      is_new = not @round.has_tried(setting)
      if not @round.blow(setting) { return false }
      @is_first_hearing = is_new or (@is_first_hearing and playback.blown == some(setting))
    }
    :correct(singer, steps) => @round.correct(singer, steps)
    :pencil(mark, is_pencilled) => slots.save_pencil_mark(@seed, @round, mark, is_pencilled)
    :sing(shown) => {
      for singer in Singer.all { @round.correct(singer, shown.steps(singer)) }
      @round.sing()
      @records_before_take = slots.evening.value.fewest_breaths
    }
  }

  save()
  true
}

pub fn hear_chord() {
  playback.play(:chord, sounds.chord(@round.show, preferences.octave, @round.errors))
}

pub fn choose_note(note: Int) { @pipe.note = note }

// Moves the pipe up to the next note that meets this singer, or else back to the lowest.
pub fn aim_at(singer: Singer) {
  notes = @round.show.pipe_notes().filter(note => singers_on(@round.show, note).has(singer))
  choose_note(notes.first_where(note => note > @pipe.note) else notes[0])
}

pub fn bend_pipe(bend: Bend) { @pipe.bend = bend }

pub fn blow(setting: Pipe) {
  if not make(:blow(setting)) { return }
  if playback.play(:breath(setting), sound_of(setting)) { @latest_breath = setting }
}

// The speaker plays this, and the stage draws its blend.
pub fn sound_of(setting: Pipe) -> Sound {
  sounds.breath(@round.show, preferences.octave, @round.errors, setting)
}

pub fn correct(singer: Singer, steps: Steps) { make(:correct(singer, steps)) }

pub fn set_pencil(mark: Candidate, is_pencilled: Bool) { make(:pencil(mark, is_pencilled)) }

// What's sung is what the player sees, even if this tab has slept through other marks.
pub fn sing() {
  shown = @round.corrections
  make(:sing(shown))
  perform(:take, @round)
}

// Everyone gets to hear the chord ring, even after a wrong answer.
pub fn encore() { perform(:encore, @round.perfected()) }

fn perform(cue: playback.Cue, sung: Round) {
  @latest_breath = none
  playback.play(
    cue,
    sounds.performance(sung.show, preferences.octave, sung.errors, sung.corrections),
  )
  Window.scroll_into_view("stage")
}
