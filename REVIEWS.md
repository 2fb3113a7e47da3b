# Reviews

## 2027-01-07, at 2f453ff
**No bug found.**

### What I tried
All of it was on the built program, except the last item.
- Careers and single hunts in a terminal, with the record opened from each screen, claims at both ends of the spectrum, five claims with three particles, and the hunt after 4294967295.
- 60,000 random keys in 40 games, with windows from 1 by 1 to 1,000 columns, killing and restarting each game twice. Nothing panicked, and no unsealed hunt was lost or changed.
- Four windows claiming and unsealing at once, one through a symbolic link, 30 times. Exactly one got through each time.
- A career's file cut at every byte, doubled, put inside another, over 1 MiB, with extra, missing or repeated fields, and with extreme numbers. Each was refused and left alone. Also a file that was replaced, emptied or removed during play, one reached through links, odd names, devices, and the program piped into itself.
- The sealed batches of hunts 0 to 4999, through a caller that isn't committed. Claims with no particle in them were confirmed about once in 700, even with five wide ones at either end. Two 12 GeV claims, 32 GeV apart on either side of a particle, were never both confirmed.

### For the owner to decide
1. **Other claims can overturn a verdict that wasn't close.** In hunt 803, a seminar on 360–488 holds a real particle, and alone it's CONFIRMED at 3.8σ. Add seminars on 200–328, 520–648, 680–808 and 840–968, and it's REFUTED at 1.8σ. In hunt 674, those five claims take 200–328, which holds no particle, from REFUTED at 1.1σ to CONFIRMED at 3.4σ. NOTES.md allows the shift, but the game says that "only the sealed collisions inside your brackets will count", and that "nothing else counts". Should it warn the player? README.md spoke only of close verdicts, and I've corrected that.
2. **A career can be taken back.** Copy FILE, lose a press conference, and restore the copy: the hunt is sealed again, with all 10 credibility. Playing the hunt's number alone also shows its particles beforehand. README.md allows both.
3. **A hard link to FILE becomes a second career.** After `ln mine other`, open one window on each name. Both can unseal the same hunt, with different claims, and neither gets a notice. That's no more than a copy allows, but rule 10 covers a career that's "open twice". A symbolic link is safe.
4. **In wide bins, one claim's letter can hide another's.** With claims on 200–204 and 240–244 in 64 GeV bins, the axis and the top row show only B. The list under the chart has both.

## 2027-01-07, second review, at 0f9726f
**No bug found.** I looked where the review above didn't.

### What I tried
All of it was on the built program, except the last item.
- The charts and the readout, against a separate calculation. I read both batches of hunts 4, 77 and 4294967295 off the screen, 1 GeV at a time, and fitted them by Poisson likelihood. On 900 screens from 80 by 24 to 270 by 70, every count and mass on the axis was right. Apart from rounding, so was every bar of events, and every σ was within 0.05. Each batch added up to a million, and the open one was the same after unsealing.
- Input that resembles keys: a paste, mouse reports, function keys, Alt and Ctrl, a terminal's replies, bad UTF-8, and other terminals' arrows, Home and End. None made a claim unless it arrived in pieces (item 7).
- The other screens' keys in the question before unsealing, and keys on each screen but the rules while the window was too small. Nothing changed. The ticket's cases 2 and 3 gave its answers.
- Ctrl-C, four signals and a closed terminal, at four points from the search to the debriefing, and Ctrl-Z during the verdicts. Nothing was lost, and a terminal that was still open was put back.
- Saving with no room for the file, and beside a game that was stopped in the middle of a save and then killed. The key had no effect, there was a notice, and in the second case the next try worked. Also a name of 255 bytes, a private file's mode, a file that an editor had reformatted, and the last revision number. I ran as root, so I couldn't try a file that I may not write.
- The debriefing's noise when watched straight through, interrupted 40 times, and resumed. It was the same each time. A key takes 1 to 3 ms, and 500 hunts in a row stay at about 5 MB.
- Whether the noise is honest, in hunts 0 to 2999, through a caller that isn't committed. The best bump reached 4σ in 49% of the open batches with no particle, and in 51% of the batches of noise. Those bumps averaged 0.0σ in the sealed batch. One hunt's number of particles isn't correlated with that of the next four.

### For the owner to decide
The four items above still stand.

5. **A particle that you missed can cost you a close verdict.** In hunt 242, a seminar on 234–362 holds a real particle, and alone it's INCONCLUSIVE at 2.8σ. Claim the other particle too, on 4126–4147, and it's CONFIRMED at 3.0σ. In hunts with several particles, leaving the others unclaimed gave a worse verdict to 4% of 128 GeV claims centered on one, and to 0.7% of claims on just its peak. NOTES.md allows this, but the player isn't told.
6. **Without color, the upper plot has false gaps, and some bars are too short.** Run `NO_COLOR=1 tmp/main 4`, claim 3932–3956 and press Tab. In 27 of the 72 bars, the cell where the bar passes the background is drawn only up to the background. Five of them end in that cell, so they show no excess. The lower plot and the readout don't depend on color. Nothing promises play without color.
7. **On a slow link, a key or a click can make a claim.** Send Shift-→ with 80 ms between its first byte and the rest, and it's read as Esc, `[`, `1` and so on. In hunt 4, that narrows the bracket and claims 712–776 at a seminar, which a career saves. A click does the same, though the game has no use for the mouse. At 40 ms both are read correctly. The claim is shown, and `x` refunds it.
8. **A start that fails still creates the career.** With no terminal, `tmp/main --career mine` says so and exits with 1, but leaves a new career at a random hunt. The next start skips the rules, and `--career mine 4` is refused until the file is deleted.
