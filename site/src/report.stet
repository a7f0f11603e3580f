// The button that checks the player's working, and what it found.
import icons { Icon }
import ./deduction { Clue }
import ./game
import ./hints
import ./pencil { Candidate }
import ./preferences
import ./shows { Show }
import ./words
import ./working

// All that a report is about.
data Subject { show: Show, seed: Int, clues: List<Clue>, pencilled: List<Candidate> }

live subject = Subject {
  show: game.round.show,
  seed: game.seed,
  clues: game.round.clues,
  pencilled: game.pencilled,
}

live can_check = not game.pencilled.is_empty() and not hints.is_listening and not game.round.is_sung

var asked: Subject? = none

live is_shown = @can_check and @asked is some(about) and about == @subject

// A report that has gone stays gone, even if the marks are put back as they were.
task forget_report {
  restart on @is_shown

  if not @is_shown { @asked = none }
}

action ask() {
  restart if running

  game.catch_up()
  if not @can_check { return }
  @asked = @subject
  await next_draw()
  Window.scroll_into_view("report")
}

pub view Report() {
  <div id="report">
    <button disabled={not @can_check} on.click={ask()}>
      <Icon name={icons.list_checks}/>
      "Check my working"
    </button>
    <div role="status">
      if @is_shown { <Findings about={@subject}/> }
    </div>
  </div>
}

view Findings(about: Subject) {
  <div class="findings">
    <p>{words.grounds(about.show)}</p>
    for finding in working.check(about.show, about.clues, about.pencilled) key finding.singer {
      <ul class={finding.singer.name}>
        for sentence in words.finding(about.show, preferences.octave, finding) {
          <li>{sentence}</li>
        }
      </ul>
    }
  </div>
}
