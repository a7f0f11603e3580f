# Reviews

## 2027-01-09, of 1e7eb9f

There's one bug, and it takes a browser crash. I found no wrong count, pitch, reason or verdict.

### Bug: a crash takes back a finished round, without a word

1. In a new Chromium profile, open `?show=1&quartet=1` and wait 8 seconds.
2. Blow D4 true, pencil Lead 2 flat, choose Lead 2 flat and sing. It rings, with a record of 1 breath.
3. Twenty seconds after the verdict, kill all of the browser's processes with SIGKILL. Start it again with the same profile, and open the page.

**The right answer** is the round as it was left. README.md says "Nothing that the player has done is lost", and that there's one take. Its only exceptions were full storage and two tabs that save at once.

**The page showed** the same quartet unsung, with 6 breaths, no pencil mark, no record and no notice. A sour take (Lead 2 sharp) is forgotten too, so it can be sung again with the answer known. Nothing was lost when the browser quit normally, or was killed after 70 seconds.

### Gaps, for the owner to decide

I saw each of these. Only the first was in README.md.

- **Two tabs that save at the same moment lose a save, and don't say so.** With shows 1 and 2 open, Blow in both within 3 ms saved only one breath. At 5 ms or more apart, both were saved. A person could hardly do it.
- **A tab may stop saving for good after storage has been full.** Open one quartet in two tabs, and fill the storage. Blow in the first, which can't save, and choose Bass 1 flat in the second, which can. Free the storage. The first tab still saves nothing, and doesn't show the second's mark. It does go on saying that it couldn't save. If the second tab does nothing, the first recovers.
- **Saved text that can't be read is set aside in silence.** With the end cut off "evening", the page starts afresh with no rounds or records. The old text is kept under "evening.unread". It took an edit by hand.
- **A damaged link opens a different quartet in silence.** `?show=3&quartet=7.`, with a sentence's period, opens the show's latest quartet or a random one, and clears the address. Two friends could think that they'd played the same one.
- **A round that's left in another tab isn't offered at once.** Sing `?show=1&quartet=1`. In a second tab, open `?show=1&quartet=55`, blow and close it. The first tab offers to resume it only after a move, such as New quartet.

### What I tried

All of it was on the built page in Chromium, served from a subfolder.

- **Against a separate model:** 114 random rounds of all five shows, each in two tabs, with about 1,500 moves, reloads, links and octave flips. The counts, names, frequencies, crossing off, notebook, 1,145 reports, verdicts, looking back and records all agreed.
- **Sound:** for every setting of every pipe in both octaves, the tones in the samples were as far from the shown frequency as there were beads. I didn't listen either.
- **Sleeping tabs:** a frozen tab, and one restored by Back, both caught up with marks, mute and Octave up.
- **Links and storage:** negative seeds and those at the ends of 64 bits, and blocked storage. With 24,000 saved rounds, a move took under a quarter of a second.
- **Controls:** double clicks and taps on buttons that get replaced, arrows over the shows and rulers, a verdict that arrives behind How to play, no clipboard, dark mode, and widths from 320 to 1920 px.
- **Limits that README.md names:** cutting a breath off does cross marks off early, and a new sound doesn't cut off another tab's. Neither hurts a player. I left alone those that the owner has settled.
