# Who's Flat in the Quartet

Four barbers hold one enormous chord, and something in it is sour. Blow a pitch pipe against them, count the throbs, and work out who's off and by how much. Get it right, and the chord locks and rings.

It's a web page that synthesizes its own sound, written in Stet. Stet's pages are experimental, and this one has been tried only in Chromium.

    stet run --watch    # serves it at http://127.0.0.1:8080, and needs Node 22.15 or later
    stet test
    stet test --scripts # also runs test/, which needs Python 3.10 or later and Chromium
    stet prove
    stet release        # writes the site to site/dist

## How to play

1. Choose a note and **blow**. Each pulse is one step between the pipe and a singer.
2. Sharp and flat throb alike, so **bend** the pipe and blow again. Fewer pulses means that you moved toward him.
3. An overtone such as "Bass ×2" multiplies his error. Singers who share a note each make a throb, and you aren't told whose is whose.
4. **Pencil** in whatever a singer might be, and **check your working**. That costs no breath. From the keyboard, the arrows go along a ruler, and Space pencils in or rubs out.
5. **Mark** who's off, and **sing**. There's one take, but you can hear the chord in tune either way. A sour take is explained.

There are five shows, from one sour singer to four who can only be heard together. Each allows 5 to 8 breaths, and hearing one again is free. If you want help, the page will count for you, cross off what's ruled out, or suggest the next breath. The browser remembers every round, and the fewest breaths in which each show has rung. If a friend's link interrupts a round, a button offers to resume it. A reload goes to the show and quartet that were last played in any tab. New quartet draws afresh, so it may repeat the errors, which in the first show is about one time in 32.

If a small speaker loses the low notes, switch on **Octave up**, beside the mute button.

## The rules that it keeps

A tuning step is a quarter of a hertz, and a breath is four seconds. Every pitch is a whole number of steps, so a breath always holds a whole number of pulses. A *quartet* is one set of four errors, dealt from the *seed* in its link. A *round* is the play of one quartet, and its *take* is the one time that it's sung. A *setting* is a note of the pipe and its bend, and a breath's *counts* are the pulses in each of its throbs.

Two gaps apply to all of these rules:
- The proofs cover the calculations, and don't rule out a panic in one. That the page gives them the right values, and shows their answers, is only tested.
- They cover what a save holds, but not whether the browser keeps it. Two tabs that save within a few milliseconds can lose one save, and a crash has the limits that are given below. Either can give back a breath or a take, and the player isn't told. Nor are they told if what's saved is damaged, and the page starts afresh.

**Each singer's error is a fixed whole number of steps.**
- Proved: it's from 5 flat to 5 sharp, and no move in a round changes it. Every breath's counts stay true of those errors. Replaying a round's moves, with its seed, gives exactly the same round.
- Checked by the compiler: the page can start a round only by replaying moves.
- Only tested: that the page saves each round with the right seed as soon as it's dealt, and reads it back from the browser.

**The drawn pulses match the synthesized frequencies.**
- Proved: a breath sounds the pipe and each singer's eight harmonics, at steady pitches, for four seconds. It has one count for each harmonic that's less than 25 Hz from the pipe, and there's always at least one. That count is the number of steps between them, so against a true pipe, sharp and flat give the same count.
- Proved: "Hear the chord" has the singers' real pitches. The take starts on those, and ends where the corrections send them.
- Only tested: how loud each tone is, making the samples, playing them and drawing them. The tests measure the samples for every setting of every pipe in both octaves, and read back the beads for every count from 0 to 16. test/speaker.py records what Chromium's Web Audio puts out in the first show, and checks its pitches, and that it swells when the beads do.

**The throbs at the pipe's notes are slow enough to count.**
- Proved: no throb against the pipe has more than 16 pulses, which is four a second.
- Checked on every deal, by a check that's proved to be enough: two singers who share one of the pipe's notes throb no faster than that against each other. Higher overtones, which the pipe can't reach, may churn faster, at up to 17.5 pulses a second.

**Until they sing, the page shows nothing of the errors beyond what the breaths sound like, and never whose throb is whose.**
- Proved: a breath's counts are listed slowest first, whoever makes them.
- Only tested: all the rest. In each show, test/secrecy.py plays two different quartets side by side, with every kind of help, on breaths that throb alike in both. The two pages have to be identical whenever it looks. From the take to the verdict, only the graph of their pitches may differ.
- The sign above the stage draws all of a breath's throbs blended, as they're really heard. Its shape depends on whether two singers are on the same side of the pipe. The counts don't say that, and the help doesn't use it.
- This is about what's shown, and a determined player may find the answer. The sound has every singer's real pitch in it, a link can be sung in a private window, and its seed gives the answer to anyone who runs the code.

**There are only so many breaths, and one take.**
- Proved: a round never spends more breaths than its show allows, never pays for a setting twice, and never refuses a note of the pipe while it's unsung and has a breath left. No move gives a breath back, and none changes a round that's been sung. That includes the moves taken in from another tab.
- Proved: a save keeps every breath and take that's already saved, however far behind its tab is. Only a quartet's first take can set a record, and only if it rings. One that took more breaths doesn't replace the record.
- Only tested: that tabs with the same quartet share its breaths, its marks and its take, and that what's sung is what the tab shows.

**Nothing that the player has done is lost.**
- Proved: saving one quartet changes nothing that's saved of any other.
- Only tested: that a link to an earlier quartet finds it as it was left, that an unfinished round is offered again in its own show, that a tab which the browser had put to sleep doesn't save old marks, and that the player is told when a save fails.
- Each round takes about 200 bytes and none is ever dropped, so a browser has room for some 25,000, or fewer with pencil marks.

**A crash takes back no breath, mark, pencil mark, take or record that's more than five seconds old.** The page comes back to the quartet that was played last. Every save is copied to a backup in IndexedDB, and the page shows nothing until it has read that.
- Proved: putting back a backup's rounds never gives back a breath or changes a take. They're put back whole unless they would.
- Only tested: making the backup, telling that it's ahead of the other saves, and putting back its pencil marks. test/crash.py kills a real Chromium. It's also only tested that what an older version of the page saved is still there.
- A crash can lose a move until its backup is on disk, which usually takes well under a second.
- It can lose the last minute of play if the backup wasn't written or can't be read. That happens if the browser refuses IndexedDB, takes over ten seconds to read it as the page opens, or has a full disk. It also goes for a move whose page was closed or left in the same instant, and for a tab that's still running an older version of the page, which makes no backup.
- Mute, Octave up and the switches for help aren't in the backup, so a crash can undo their last minute.

**A link that can't be read always says so.** It's damaged if it gives a show that isn't 1 to 5, or a quartet that isn't a whole number within 64 bits, and that includes an empty value. The page then opens as if there were no link, with a notice that stays until it's dismissed or the page is reloaded. A link may give only a show or only a quartet, and other parameters are ignored.
- Proved: a link is refused exactly when it's damaged, and any other is read as just the show and the seed that it gives.
- Only tested: finding those two values in the address, opening the right round, and the notice.
- A link that has been cut short can't always be told from a good one. `?show=3&quartet=71` without its last digit is the link to quartet 7, and without its second half it's a link to the show.

**The answer is judged on the four corrections alone.**
- Proved: a round rings exactly when each correction undoes its singer's error, which is exactly when all four end on their true notes. So four singers who are all off in proportion are still wrong.
- Only tested: that each of the 44 marks gives the right correction, and that a round can be won muted or with no speaker.

**No round needs luck.**
- Proved: as many singers are off as the show says. The breaths never rule out a singer's real error, and the notebook always offers it for a breath on one of his notes.
- Checked on every deal, by checks that are proved to be enough: trying every setting of the pipe would tell the quartet from every other with as many singers off. Somebody is at least two steps off, and the four haven't just moved to another key together.
- Only tested: that a show's few breaths are enough. A test follows the hints from the first breath, and they settle every quartet that can be dealt with a breath to spare. It's also only tested that every show has quartets to deal, and that the page crosses off the right marks.

**The notebook offers an error only if the note's other singers could then make the remaining throbs.** It ignores other breaths, and how many are off.
- Proved: it offers a singer just the errors that he has in some quartet that gives that breath's counts.

**Pencil marks never affect what's sung or how it's judged, and none is lost.** They belong to their quartet, are shared between tabs, and are enough to make a round unfinished. A tab that has slept doesn't undo another's. Pencilling and choosing never change each other. After the take they stay, and can't be changed.
- Proved: pencilling in or rubbing out changes that one mark and no other, in any quartet, and changes nothing once the tab knows that the round has been sung. A round holds no pencil marks, so its verdict can't depend on them.
- Only tested: that the page saves and shares them, learns of another tab's take first, and offers their round again. So is that a pencil mark can be told from one that's chosen, crossed off or true, even in high contrast or by screen reader.
- They're saved apart from the rounds, at about 30 bytes a mark, so that a tab with an older version of the page can't drop them.

**The check knows only what's been heard, and every reason that it gives is true.** A mark is possible if some quartet has it that fits the breaths and the number of singers off. For each singer with pencil marks, the check names the fewest breaths that rule out each impossible one, taking the earliest among equally few. It says whether a possible mark is missing, but not which or how many. It's unavailable with nothing pencilled, during a breath's first hearing and after the take. Its report goes when a pencil mark changes, a breath is spent, the take is sung or the quartet changes.
- Proved: it reports on just the singers who have pencil marks, lists just their impossible ones, and says that one is missing exactly when it is. The breaths that it names were really blown, they rule the mark out, and no fewer would. The only mark that needs no breath to rule it out is "in tune", when all four are off. It never calls a real error impossible. Its report depends only on the show, the breaths' settings and counts, and the pencil marks.
- Only tested: which of equally few breaths it names, which is compared with a slow model. So are the report's sentences, and when it comes and goes.
- As with crossing off, a breath counts as heard if another sound has cut it off, or if it was blown in another tab.

**Every sour take is explained, with the verdict and no sooner.** The explanation is the earliest breath that the marks contradict, or else that they have the wrong number of singers off, or else the first untried setting that would have told them from the truth. Settings go from the lowest note up, and on each note true, flat, sharp.
- Proved: wrong marks always get an explanation, and right ones never do. It's the first of those three kinds that applies, and its counts and numbers are true. A breath that it blames is the earliest, and a setting that it suggests is untried.
- Only tested: that the suggested setting is the first in that order, which is compared with a slow model. So are the sentences, when they appear, and that a round that was saved by an older version has them.

**Octave up raises every sound by an octave, and changes no quartet, breath spent, mark, verdict or record.** It doubles the true notes of the chord and the pipe. A step is still a quarter of a hertz, so errors and bends aren't doubled, and a breath has the same pulses in either octave: D4 1 sharp is 294.25 Hz, and D5 1 sharp is 588.25 Hz. A sound that's playing finishes as it began. The switch is off at first, is remembered, is shared between tabs, and isn't in a challenge link.
- Proved: the true notes double, and the errors and bends stay as they were. What's proved above of the tones, their counts and when the chord rings holds in both octaves. A round holds no octave, so its breaths and verdict can't depend on it.
- Only tested: that each button plays in the chosen octave, that the pipe shows the frequency that it plays, that a flip leaves a sound and the saved rounds alone, and the remembering and sharing.
- Like mute, it's behind How to play while that's open.

**A note has just one name on the page at any moment.** Names and frequencies follow Octave up at once, even in a hint or a report that's showing, and for a breath that's still sounding in the other octave. This is only tested.

**Nothing that's pressed in its tab, except mute, cuts off a take before its verdict.** From Sing it! until then, every control that would start another sound or change the quartet is disabled, and a press isn't kept for later. Mute and Octave up work throughout. This is only tested.

**After a sour take, the perfect chord shows only while Hear it in tune is sounding.** When that ends, the sign and the barbers go back to the player's own take. If another sound cuts it off, that one is shown, and the perfect chord doesn't come back. This is only tested.

**Leaving the page ends its sound for good.** After Back, a breath is still spent, is drawn whole and is free to hear again, and a take shows its verdict. Switching to another tab stops nothing. This is only tested.

**Mute silences every tab, and at any other time a new sound cuts off the last one in its own tab.** This is only tested.

**The choices show in a high-contrast mode, and nothing is told only to a hovering mouse.** This is only tested.

## Known limits

- After storage has been full, a tab saves nothing until it's reloaded, if another tab saved meanwhile. It does say that it couldn't save.
- A round that's left in another tab isn't offered until the next move.
- In a short window, the end of a long report shows only near the bottom of the page.
- Nobody has listened to the sound yet. It has only been measured.

## The code

The page is all in site/src. The scripts in test/ run the built page in Chromium, on a clock of their own.

- **The rules** have no vars or views: tuning, shows, pulses, deduction, deal, round, pencil, working, hindsight, link and saved.
- **The sound** is a list of sine tones (sounds), which becomes samples (synth) and a drawn loudness (loudness). Only speaker touches Web Audio.
- **The state** is in game, playback, hints and preferences, and backup keeps a copy of what game saves.
- **The views** start at app. Their sentences and shapes come from words, advice and ribbon.

It uses Stet's look, icons, tabs, dialog, toasts and list_keys. It leaves out extra/data_table, since the notebook is a short list of drawings with nothing to sort or filter. It also leaves out tooltips, since the help has to show on a phone, and shortcuts, since the controls are ordinary buttons, checkboxes and radio groups that already work from the keyboard. The backup is a file and not a slot in `:unsent`, since the page has to know when it has been put back.
