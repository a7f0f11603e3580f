// The round that's being played, and the things that the player can do in it.
import json
import router
import storage
import widgets/toasts
import ./backup { Backup }
import ./link
import ./pencil { Candidate, PencilMarks }
import ./playback
import ./preferences
import ./pulses { Bend, Pipe, singers_on }
import ./round { Round }
import ./saved { Evening, Moves }
import ./shows { Show }
import ./sounds
import ./tuning { Singer, Steps }

const seed_count = 1_000_000
const evening_key = "evening"
const pencil_key = "pencil marks"
const damaged_link = "That link is damaged, so this may not be the quartet that you were sent."

// What the sign above the stage is showing.
pub type Sign = welcome | blend(Pipe) | slide

live evening = storage.slot(evening_key, Evening(), on.outside_change: catch_up())
live pencil_marks = storage.slot(pencil_key, PencilMarks())
live save_count = storage.slot("save count", 0, shows_notice: false)

// Nothing is shown until the page has got back whatever a crash took. The next four vars get their
// real values then.
pub var is_open = false

pub var seed = 0
pub var round = Moves { seed: @seed }.replay(:bad_apple)
pub var pipe = first_pipe(@round.show)
pub var sign = Sign.welcome

// Whether the latest blow spent a breath, or began one again that was still on its first hearing.
pub var is_first_hearing = false

pub live pencilled = @pencil_marks.value.of(@round.show, @seed)

// What the slide is of. The perfect chord takes the place of the player's own only while it sounds.
pub live performed = if playback.cue is some(:encore) { @round.perfected() } else { @round }

// A link can put a new quartet in the place of one that's under way.
pub live unfinished = @evening.value.unfinished(@round.show, @seed, @pencil_marks.value)

// The verdict is held back until the singers have slid to their new notes, and so is any record.
pub live has_verdict = @round.is_sung and not playback.is_in_suspense

var records_before_take = Map<Text, Int>()

pub live fewest_breaths = if playback.is_in_suspense {
  @records_before_take
} else {
  @evening.value.fewest_breaths
}

fn fresh_seed() -> Int { Random.below(seed_count) }

fn latest_seed(show: Show) -> Int { @evening.value.rounds.get(show.name)?.seed else fresh_seed() }

// The first quartet is saved before anyone can hear it, which fixes its errors. Once a link has
// been followed it's dropped, so that a reload goes to wherever the player has got.
task settle_in {
  if await backup.read() is some(found) { recover(found) }
  (show_text, quartet_text) = (router.query("show"), router.query("quartet"))
  linked = link.read(show_text, quartet_text)
  show = linked?.show else @evening.value.current
  begin(show, linked?.seed else latest_seed(show))
  @is_open = true
  if linked is none { toasts.show(damaged_link, kind: :warning, duration: 0s) }
  if show_text is not none or quartet_text is not none { router.replace("?") }
}

// A backup that's ahead of the slots has saves that a crash took from them.
fn recover(found: Backup) {
  check_other_tabs()
  @save_count.read_again()
  if found.save_count <= @save_count.value { return }
  later = json.try_decode<Evening>(found.evening) else return
  if not @evening.change(it => it.advance_to(later)) { return }
  if json.try_decode<PencilMarks>(found.pencil_marks) is some(marks) { @pencil_marks.set(marks) }
  @save_count.set(found.save_count)
}

fn save() {
  (own_seed, own_round) = (@seed, @round)
  @evening.change(it => it.record(own_seed, own_round))
  @save_count.change(it => it += 1)
  backup.write(Backup {
    save_count: @save_count.value,
    evening: Storage.get(:local, evening_key) else "",
    pencil_marks: Storage.get(:local, pencil_key) else "",
  })
}

// Tabs that have the same quartet share its breaths, its marks and its one take.
fn catch_up() {
  if @round.is_sung { return }
  @evening.value.moves(@round.show, @seed).play_on(edit @round)
  if @round.is_sung { @sign = sign_for(@round) }
}

// A tab that the browser had put to sleep may not have been told what the others did.
pub fn check_other_tabs() {
  @evening.read_again()
  @pencil_marks.read_again()
}

fn first_pipe(show: Show) -> Pipe { Pipe { note: show.pipe_notes()[0] } }

fn sign_for(resumed: Round) -> Sign {
  if resumed.is_sung { :slide } else { :welcome }
}

pub fn go_to(show: Show) {
  check_other_tabs()
  if show != @round.show { begin(show, latest_seed(show)) }
}

pub fn new_quartet() {
  check_other_tabs()
  begin(@round.show, fresh_seed())
}

pub fn resume() {
  check_other_tabs()
  if @unfinished is some(earlier_seed) { begin(@round.show, earlier_seed) }
}

// A round that's under way is taken up again, but one that's over makes room for a new one.
pub fn play_next(show: Show) {
  check_other_tabs()
  latest = latest_seed(show)
  begin(show, if @evening.value.moves(show, latest).is_sung { fresh_seed() } else { latest })
}

fn begin(show: Show, new_seed: Int) {
  if playback.is_in_suspense { return }
  playback.stop()
  @seed = new_seed
  @round = @evening.value.moves(show, new_seed).replay(show)
  @pipe = first_pipe(show)
  @sign = sign_for(@round)
  save()
}

pub fn hear_chord() {
  playback.play(:chord, sounds.chord(@round.show, preferences.octave, @round.errors))
}

pub fn choose_note(note: Int) { @pipe.note = note }

// Moves the pipe up to the next note that meets this singer, or else back to the lowest.
pub fn aim_at(singer: Singer) {
  notes = @round.show.pipe_notes().filter(note => singers_on(@round.show, note).has(singer))
  choose_note(notes.first_where(note => note > @pipe.note) else notes[0])
}

pub fn bend_pipe(bend: Bend) { @pipe.bend = bend }

pub fn blow(setting: Pipe) {
  if playback.is_in_suspense { return }
  check_other_tabs()
  is_new = not @round.has_tried(setting)
  if not @round.blow(setting) { return }
  @is_first_hearing = is_new or (@is_first_hearing and playback.blown == some(setting))
  @sign = :blend(setting)
  save()
  playback.play(
    :breath(setting),
    sounds.breath(@round.show, preferences.octave, @round.errors, setting),
  )
}

pub fn correct(singer: Singer, steps: Steps) {
  check_other_tabs()
  @round.correct(singer, steps)
  save()
}

pub fn set_pencil(mark: Candidate, is_pencilled: Bool) {
  check_other_tabs()
  (own_seed, own_round) = (@seed, @round)
  @pencil_marks.change(it => it.set(own_seed, own_round, mark, is_pencilled))

  // This is now the quartet that was played last.
  save()
}

pub fn sing() {
  // What's sung is what the player sees, even if this tab has slept through other marks.
  shown = @round.corrections
  check_other_tabs()
  for singer in Singer.all { @round.correct(singer, shown.steps(singer)) }
  @round.sing()
  @records_before_take = @evening.value.fewest_breaths
  save()
  perform(:performance, @round)
}

// Everyone gets to hear the chord ring, even after a wrong answer.
pub fn encore() { perform(:encore, @round.perfected()) }

fn perform(cue: playback.Cue, sung: Round) {
  @sign = :slide
  playback.play(
    cue,
    sounds.performance(sung.show, preferences.octave, sung.errors, sung.corrections),
  )
  Window.scroll_into_view("stage")
}
