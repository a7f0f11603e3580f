# Reviews

## 2027-01-09, of 1e7eb9f

There's one bug, and it takes a browser crash. I found no wrong count, pitch, reason or verdict.

### Bug: a crash takes back a finished round, without a word

1. In a new Chromium profile, open `?show=1&quartet=1` and wait 8 seconds.
2. Blow D4 true, pencil Lead 2 flat, choose Lead 2 flat and sing. It rings, with a record of 1 breath.
3. Twenty seconds after the verdict, kill all of the browser's processes with SIGKILL. Start it again with the same profile, and open the page.

**The right answer** is the round as it was left. README.md says "Nothing that the player has done is lost", and that there's one take. Its only exceptions were full storage and two tabs that save at once.

**The page showed** the same quartet unsung, with 6 breaths, no pencil mark, no record and no notice. A sour take (Lead 2 sharp) is forgotten too, so it can be sung again with the answer known. Nothing was lost when the browser quit normally, or was killed after 70 seconds.

### Gaps, for the owner to decide

I saw each of these. Only the first was in README.md.

- **Two tabs that save at the same moment lose a save, and don't say so.** With shows 1 and 2 open, Blow in both within 3 ms saved only one breath. At 5 ms or more apart, both were saved. A person could hardly do it.
- **A tab may stop saving for good after storage has been full.** Open one quartet in two tabs, and fill the storage. Blow in the first, which can't save, and choose Bass 1 flat in the second, which can. Free the storage. The first tab still saves nothing, and doesn't show the second's mark. It does go on saying that it couldn't save. If the second tab does nothing, the first recovers.
- **Saved text that can't be read is set aside in silence.** With the end cut off "evening", the page starts afresh with no rounds or records. The old text is kept under "evening.unread". It took an edit by hand.
- **A damaged link opens a different quartet in silence.** `?show=3&quartet=7.`, with a sentence's period, opens the show's latest quartet or a random one, and clears the address. Two friends could think that they'd played the same one.
- **A round that's left in another tab isn't offered at once.** Sing `?show=1&quartet=1`. In a second tab, open `?show=1&quartet=55`, blow and close it. The first tab offers to resume it only after a move, such as New quartet.

### What I tried

All of it was on the built page in Chromium, served from a subfolder.

- **Against a separate model:** 114 random rounds of all five shows, each in two tabs, with about 1,500 moves, reloads, links and octave flips. The counts, names, frequencies, crossing off, notebook, 1,145 reports, verdicts, looking back and records all agreed.
- **Sound:** for every setting of every pipe in both octaves, the tones in the samples were as far from the shown frequency as there were beads. I didn't listen either.
- **Sleeping tabs:** a frozen tab, and one restored by Back, both caught up with marks, mute and Octave up.
- **Links and storage:** negative seeds and those at the ends of 64 bits, and blocked storage. With 24,000 saved rounds, a move took under a quarter of a second.
- **Controls:** double clicks and taps on buttons that get replaced, arrows over the shows and rulers, a verdict that arrives behind How to play, no clipboard, dark mode, and widths from 320 to 1920 px.
- **Limits that README.md names:** cutting a breath off does cross marks off early, and a new sound doesn't cut off another tab's. Neither hurts a player. I left alone those that the owner has settled.

## 2027-01-09, a second review, of 3ac11ed

I found no new bug. The code hasn't changed since the review above, so its bug and its gaps are still open.

### Gaps, for the owner to decide

I saw each of these. None loses a breath, a mark or a record.

- **On a slow phone, a double tap on Sing it! cuts off the take.** At 375 by 667, with the processor slowed four times, open `?show=1&quartet=1`, blow D4 true and choose Lead 2 sharp. Scroll to the bottom, and tap Sing it! twice, 0.2 seconds apart. The page scrolls, and the second tap presses Hear again. The breath plays in place of the take, and "Still sour" shows at once. A sour take can't be heard again. At full speed that double tap is harmless, but taps half a second apart do the same.
- **After Back, a breath sounds without its drawing.** Blow D4 true, go to another site half a second later, and come back after five seconds. The other three seconds of the breath play, but its beads are already all drawn.
- **"Locked and ringing" stays beside "Still sour".** Sing a sour take and press Hear it in tune. When that has ended, the sign still shows the perfect chord, in place of the graph of the player's own take.
- **A long report can end out of sight.** At 1366 by 625, with five breaths of The Last Chord and six pencil marks for each singer, the panel is pinned and taller than the window. The report's last lines and Sing it! show only once the page is scrolled to near the end of the notebook.

### What I tried

All of it was on the released page in Chromium, and was chosen to be what the first review didn't list.

- **Hints, coaching and deals, against a separate model:** 306 random rounds of all five shows. All 1,834 hints were a best setting, or rightly said that there was none to blow, and all 430 tips from the first show's coach were true. The 161 rounds that followed only the hints were settled with a breath to spare. Every quartet was sour and had no twin, and every take's graph was right.
- **Older versions:** rounds saved by the build from before Octave up came back as they were in all five shows, and its open tab lost nothing that the new one had saved. A round from the first finished build came back too. With the switch off, 16 chords, breaths, takes and encores had the same samples in all three builds. I didn't listen either.
- **History and links:** Back when the browser has dropped the page, which didn't bring back stale marks or switches. Links with index.html, a tracking parameter or a fragment. Resume went round four unfinished quartets in order, across reloads.
- **A slow device:** with the processor slowed six times and every breath spent, the longest freeze was 1.3 seconds, at the take, and the verdict kept time with the sound. Double taps on Got it, Next show and New quartet spent no breath. Memory didn't grow over 120 encores.
- **Screens and keys:** phones on their side, short laptop windows, 24 px text, Chromium's forced dark mode, and where the focus goes after a breath, a take, Next show and Escape.
