# Who's Flat in the Quartet

Four barbers hold one enormous chord, and something in it is sour. Blow a pitch pipe against them, count the throbs, and work out who's off and by how much. Get it right, and the chord locks and rings.

It's a web page that synthesizes its own sound, written in Stet. Stet's pages are experimental, and this one has been tried only in Chromium.

    stet run --watch    # serves it at http://127.0.0.1:8080, and needs Node 22.15 or later
    stet test
    stet prove
    stet release        # writes the site to site/dist

## How to play

1. Choose a note and **blow**. Each pulse is one step between the pipe and a singer.
2. Sharp and flat throb alike, so **bend** the pipe and blow again. Fewer pulses means that you moved toward him.
3. An overtone such as "Bass ×2" multiplies his error. Singers who share a note each make a throb, and you aren't told whose is whose.
4. **Mark** who's off, and **sing**. There's one take, but you can hear the chord in tune either way.

There are five shows, from one sour singer to four who can only be heard together. Each allows 5 to 8 breaths, and hearing one again is free. If you want help, the page will count for you, cross off what's ruled out, or suggest the next breath. The browser remembers each show's round, and the fewest breaths in which it has rung.

## The rules that it keeps

A tuning step is a quarter of a hertz, and a breath is four seconds. Every pitch is a whole number of steps, so a breath always holds a whole number of pulses. The proofs are about calls that return, and don't rule out a panic.

**Each singer's error is a fixed whole number of steps.** Proved: it's from 5 flat to 5 sharp, and blowing, correcting and singing leave it as it was. Every clue in a round stays true of those errors, and a round never has more clues than breaths.

**The drawn pulses match the synthesized frequencies.** Proved: a singer's pulse count is the distance between the pipe and his harmonic on that note, his other harmonics are at least 25 Hz from the pipe, and against a true pipe sharp and flat give the same count. Gathering those counts, making the samples and drawing them are only tested. The tests measure the samples for every setting of every pipe, and also compare shapes that they read back from the page with the sound that it sent to the speaker.

**The throbs are slow enough to count.** Proved: none against the pipe has more than 16 pulses, which is four a second. That two singers who share one of the pipe's notes throb no faster against each other is checked on every deal. Higher overtones, which the pipe can't reach, may churn faster.

**The answer is judged on the four corrections alone.** Proved: a round rings exactly when each correction undoes its singer's error, which is exactly when all four end on their true notes, and corrections can't change once they're sung. So four singers who are all off in proportion are still wrong. That the buttons give the right corrections, and that a round can be won muted or with no speaker, are tested.

**No round needs luck.** Each deal is checked to be one that the pipe can tell from every other. A test follows the hints through every quartet of every show, and each that can be dealt is settled with a breath to spare. Proved: if as many singers are off as the show says, their real errors are never among those that the clues rule out. That the deal has that many off, and that the page crosses off the right marks, are tested.

Nobody has listened to the sound yet. It has only been measured.

## The code

It's all in site/src.

- **The rules** have no vars or views: tuning, shows, pulses, deduction, deal, round and saved.
- **The sound** is a list of sine tones (sounds), which becomes samples (synth) and a drawn loudness (loudness). Only speaker touches Web Audio.
- **The state** is in game, playback, hints and preferences.
- **The views** start at app. Their sentences and shapes come from words, advice and ribbon.

It uses Stet's look, icons, tabs, dialog and toasts. It leaves out extra/data_table, since the notebook is a short list of drawings with nothing to sort or filter. It also leaves out tooltips, since the help has to show on a phone, and shortcuts, since the controls are ordinary buttons and radio groups that already work from the keyboard.
