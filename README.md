# Who's Flat in the Quartet

Four barbers hold one enormous chord, and something in it is sour. Two pitches that are nearly the same throb, and the further apart they are, the faster. So you blow a pitch pipe against the singers, count the pulses, and work out who's off and by how much. If you're right, the chord locks and rings.

It's a listening puzzle on one web page, which makes its own sound and has no server. Every pulse is also drawn, so it can be played in silence.

## Running it

The page is written in Stet, and needs Node 22.15 or later. The scripts in test/ also need Python 3.10 or later and Chromium.

    stet run --watch    # serves the page at http://127.0.0.1:8080
    stet test           # runs the tests
    stet test --scripts # runs the scripts too
    stet prove          # proves the claims
    stet release        # writes the site to site/dist

## A first round

Open http://127.0.0.1:8080/?show=1&quartet=1. The browser remembers every round, so use a private window if you've played this one before. One singer is off, and you have six breaths.

1. The pipe starts at G3, which is the Bass's note. Press **Blow**. The notebook draws a steady tone, so the Bass is in tune.
2. Choose **D4**, which is the Lead's note, and blow again. There are 2 pulses, so he's two steps from the pipe. Sharp and flat throb alike, so he could be on either side.
3. Bend the pipe to **1 flat**, and blow again. There's only 1 pulse. You've moved toward him, so he's 2 flat.
4. Choose **♭2** in the Lead's row, and press **Sing it!** He slides up to his note, and the page says "It rings!" and "All four voices lock, and it took you 3 breaths."

## The rest of the game

There are five shows, which go from one sour singer to four who can only be heard together. Each allows 5 to 8 breaths, and hearing one again is free. An overtone such as "Bass ×2" multiplies a singer's error. Singers who share a note each make a throb, and you aren't told whose is whose.

You can pencil in whatever a singer might be and check your working, which costs no breath. From the keyboard, the arrows go along a row, and Space pencils in or rubs out. If you ask, the page will also count for you, cross off what's ruled out, or suggest the next breath. If a small speaker loses the low notes, switch on **Octave up**, beside the mute button.

You sing only once, but you can hear the chord in tune either way. Each show keeps a record of the fewest breaths in which it has rung. **New quartet** draws afresh, so it may repeat the errors, which in the first show happens about one time in 32.

## The rules, and what's proved

A *step* is a quarter of a hertz, and every pitch is a whole number of steps, so a four-second *breath* holds a whole number of pulses. A *quartet* is one set of four errors, dealt from the *seed* in its link. A *round* is the play of one quartet, and its *take* is the one time that it's sung. A *setting* is a note of the pipe and its bend, and a breath's *counts* are the pulses in each of its throbs.

**Whatever isn't called proved or checked here is only tested.** A proof covers a calculation for every input, though it doesn't rule out a panic. That the page gives it the right values, and shows its answer, is always only tested.

### The puzzle

**Each singer's error is a fixed whole number of steps,** from 5 flat to 5 sharp. It's proved that no move changes it, that every breath's counts stay true of it, and that replaying a round's moves with its seed gives the same round. The compiler checks that a round starts in no other way. Saving the seed as soon as it's dealt is only tested.

**There are only so many breaths, and one take.** It's proved that a round never spends more breaths than its show allows, never pays for a setting twice, and never refuses a note of the pipe while it's unsung and has a breath left. No move, even another tab's, gives a breath back or changes a round that's been sung. It's also proved that only a first take that rings can set a record, and that one with more breaths doesn't replace it. It's only tested that tabs with the same quartet share its breaths, marks and take, and that a tab sings the marks that it shows.

**The answer is judged on the four corrections alone.** It's proved that a round rings exactly when each correction undoes its singer's error, so that all four end on their true notes. Four who are off in proportion are still wrong. It's only tested that each mark gives the right correction, and that a round can be won muted or with no speaker.

**No round needs luck.** It's proved that as many singers are off as the show says, and that the breaths never rule out a real error. Every deal passes checks that are proved to be enough: trying every setting would tell it from every other with as many off, somebody is at least two steps off, and the four haven't just changed key together. It's only tested that every show has quartets to deal, that the hints settle each of them with a breath to spare, and that the right marks are crossed off.

**Until they sing, the page shows nothing of the errors beyond what the breaths sound like, and never whose throb is whose.** From then until the verdict, only the graph of their pitches shows more. It's proved only that counts are listed slowest first, whoever makes them, and test/secrecy.py tests the rest. The sign above the stage blends a breath's throbs as they're really heard, so its shape depends on whether two singers are on the same side of the pipe. The counts don't say that, and the help doesn't use it.

### The sound

**The drawn pulses match the synthesized frequencies.** It's proved that a breath sounds the pipe and each singer's eight harmonics, at steady pitches, for four seconds. It has one count for each harmonic that's less than 25 Hz from the pipe, and always at least one. A count is the steps between the two, so against a true pipe, sharp and flat count the same. It's also proved that Hear the chord has the singers' real pitches, and that the take starts on those and ends where the corrections send them. Loudness, and making, playing and drawing the samples, are only tested.

**The throbs at the pipe's notes are slow enough to count.** It's proved that none against the pipe has more than 16 pulses, which is four a second. A proved check on every deal holds two singers who share one of its notes to the same. Higher overtones, which the pipe can't reach, may churn at up to 17.5 a second.

**Octave up raises every sound by an octave, and changes no quartet, breath spent, mark, verdict or record.** It's proved to double the true notes, and not the errors or the bends, so a breath keeps its pulses: D4 1 sharp is 294.25 Hz, and D5 1 sharp is 588.25 Hz. The proofs above hold in both octaves, and the rest is only tested. A sound that's playing finishes as it began. But a note has just one name at any moment, so names and frequencies follow the switch at once, even in a hint, a report or a breath that's sounding. The switch is off at first, is remembered, is shared between tabs, and isn't in a challenge link.

**A new sound cuts off the last one in its own tab, unless that's a take before its verdict.** Until then, every control that would start a sound or change the quartet is disabled, and a press isn't kept for later. Mute and Octave up work throughout, and mute silences every tab. Switching tabs stops nothing, but leaving the page ends any sound for good. After Back, a breath is still spent, is drawn whole and is free to hear again, and a take shows its verdict.

**After a sour take, the perfect chord shows only while Hear it in tune is sounding.** Then the sign and the barbers go back to the player's own take, or show the sound that cut it off.

### The help

**The notebook offers an error only if the note's other singers could then make the remaining throbs.** It ignores other breaths, and how many are off. It's proved to offer a singer on that note just the errors that he has in some quartet that gives those counts, which include his real one.

**Pencil marks never affect what's sung or how it's judged,** since no round holds them. They belong to their quartet, and are shared between tabs. Pencilling and choosing never change each other, and after the take the marks stay as they are. It's proved that pencilling in or rubbing out changes just that one mark, and nothing once the tab knows of the take. Learning of another tab's take is only tested.

**The check knows only what's been heard, and every reason that it gives is true.** A mark is possible if some quartet has it that fits the breaths and the number of singers off. The report is proved to do all of this:
- It covers just the singers who have pencil marks, and lists just their impossible ones, which never include a real error.
- For each, it names the fewest breaths that rule it out. Only "in tune" needs none, when all four are off.
- It says whether a possible mark is missing, but not which or how many.
- It depends only on the show, the breaths' settings and counts, and the pencil marks.

The rest is only tested. Of equally few breaths, it names the earliest. It's unavailable with nothing pencilled, during a breath's first hearing and after the take. Its report goes when a pencil mark changes, a breath is spent, the take is sung or the quartet changes. As with crossing off, a breath counts as heard if another sound has cut it off, or if it was blown in another tab.

**Every sour take is explained, with the verdict and no sooner,** even one that an older version saved. It's proved that wrong marks always get a true explanation, and right ones get none. It's the earliest breath that the marks contradict, or else that they have the wrong number of singers off, or else an untried setting that would have told them from the truth. It's only tested that this is the first such setting, going from the lowest note up, and on each note true, flat, sharp.

**The choices show in a high-contrast mode, and nothing is told only to a hovering mouse.** A pencil mark can be told from one that's chosen, crossed off or true, even in high contrast or by screen reader.

### Saving and links

**Nothing that the player has done is lost, apart from the known limits below.**
- A link to an earlier quartet finds it as it was left, and what older versions saved still opens. A reload goes to the quartet that was played last in any tab.
- If a link interrupts a round, its show offers to resume it, even if it has only pencil marks.
- A tab that has slept undoes no other's marks or pencil marks, and the player is told when a save fails.
- A crash takes back no breath, mark, pencil mark, take or record that's more than five seconds old, and the page comes back to the quartet that was played last. Every save is copied to a backup in IndexedDB, and the page shows nothing until it has read that.

Those are only tested, since no proof covers what the browser keeps. It's proved that a save keeps every breath and take that's already saved, however far behind its tab is, and changes nothing of any other quartet. It's also proved that a backup's rounds are put back whole, unless that would give back a breath or change a take.

**A link that can't be read always says so.** It's damaged if it gives a show that isn't 1 to 5, or a quartet that isn't a whole number within 64 bits, and that includes an empty value. The page then opens as if there were no link, with a notice that stays until it's dismissed or the page is reloaded. A link may give only a show or only a quartet, and other parameters are ignored. It's proved that just the damaged links are refused, and that the others are read as the show and seed that they give. Finding those in the address is only tested.

## Known limits

These can lose play without a word, and so give back a breath or a take:
- Two tabs that save within a few milliseconds can lose one save.
- If what's saved is damaged, the page starts afresh.
- A crash can lose a move until its backup is on disk, which usually takes well under a second.
- A crash can lose the last minute if the backup wasn't written or can't be read. That happens if the browser refuses IndexedDB, takes over ten seconds to read it as the page opens, or has a full disk. It also goes for a move whose page was closed or left in the same instant, and for a tab that's still running an older version, which makes no backup.

These are the others:
- Mute, Octave up and the switches for help aren't in the backup, so a crash can undo their last minute.
- A round takes about 200 bytes and a pencil mark about 30, and none is ever dropped. So a browser has room for some 25,000 rounds, or fewer with pencil marks.
- After storage has been full, a tab saves nothing until it's reloaded, if another tab saved meanwhile. It does say that it couldn't save.
- A round that's left in another tab isn't offered until the next move.
- In a short window, the end of a long report shows only near the bottom of the page.
- Mute and Octave up are behind How to play while that's open.
- A link that has been cut short can't always be told from a good one. `?show=3&quartet=71` without its last digit is the link to quartet 7, and without its second half it's a link to the show.
- A determined player can find the answer. The sound has every singer's real pitch in it, a link can be sung in a private window, and its seed gives the answer to anyone who runs the code.
- Stet's pages are experimental, and this one has been tried only in Chromium. Nobody has listened to its sound, which has only been measured.

## The code

The page is all in site/src, beside its tests, which share helpers.tests. The scripts in test/ run the built page in Chromium, on a clock of their own.

- **The rules** have no vars or views. They're in tuning, shows, pulses, deduction, deal, round, pencil, working, hindsight, link and saved.
- **A sound** is a list of sine tones (sounds), which becomes samples (synth) and a drawn loudness (loudness). Only speaker touches Web Audio. Starting a sound or changing the quartet has to get past `playback.stop`, which guards the take.
- **The round in hand** is in game, where every saved move goes through `make`, and every change of quartet through `turn_to`. Both first catch up with other tabs. hints and preferences hold the help.
- **What's been played** is kept by slots, and copied by backup. Pencil marks have a slot of their own, so that a tab with an older version of the page can't drop them. opening puts back what a crash took, and then follows the link.
- **The views** start at app, and scene decides what's on stage. Their sentences and shapes come from words, advice and ribbon.

It uses Stet's look, icons, tabs, dialog, toasts and list_keys. It leaves out extra/data_table, since the notebook is a short list of drawings with nothing to sort or filter. It also leaves out tooltips, since the help has to show on a phone, and shortcuts, since the controls are ordinary ones that already work from the keyboard. The backup is a file and not a slot in `:unsent`, since the page has to know when it has been put back.
