# Reviews

## 2027-01-07, at 2f453ff
**No bug found.**

### What I tried
All of it was on the built program, except the last item.
- Careers and single hunts in a terminal, with the record opened from each screen, claims at both ends of the spectrum, five claims with three particles, and the hunt after 4294967295.
- 60,000 random keys in 40 games, with windows from 1 by 1 to 1,000 columns, killing and restarting each game twice. Nothing panicked, and no unsealed hunt was lost or changed.
- Four windows claiming and unsealing at once, one through a symbolic link, 30 times. Exactly one got through each time.
- A career's file cut at every byte, doubled, put inside another, over 1 MiB, with extra, missing or repeated fields, and with extreme numbers. Each was refused and left alone. Also a file that was replaced, emptied or removed during play, one reached through links, odd names, devices, and the program piped into itself.
- The sealed batches of hunts 0 to 4999, through a caller that isn't committed. Claims with no particle in them were confirmed about once in 700, even with five wide ones at either end. Two 12 GeV claims, 32 GeV apart on either side of a particle, were never both confirmed.

### For the owner to decide
1. **Other claims can overturn a verdict that wasn't close.** In hunt 803, a seminar on 360–488 holds a real particle, and alone it's CONFIRMED at 3.8σ. Add seminars on 200–328, 520–648, 680–808 and 840–968, and it's REFUTED at 1.8σ. In hunt 674, those five claims take 200–328, which holds no particle, from REFUTED at 1.1σ to CONFIRMED at 3.4σ. NOTES.md allows the shift, but the game says that "only the sealed collisions inside your brackets will count", and that "nothing else counts". Should it warn the player? README.md spoke only of close verdicts, and I've corrected that.
2. **A career can be taken back.** Copy FILE, lose a press conference, and restore the copy: the hunt is sealed again, with all 10 credibility. Playing the hunt's number alone also shows its particles beforehand. README.md allows both.
3. **A hard link to FILE becomes a second career.** After `ln mine other`, open one window on each name. Both can unseal the same hunt, with different claims, and neither gets a notice. That's no more than a copy allows, but rule 10 covers a career that's "open twice". A symbolic link is safe.
4. **In wide bins, one claim's letter can hide another's.** With claims on 200–204 and 240–244 in 64 GeV bins, the axis and the top row show only B. The list under the chart has both.
