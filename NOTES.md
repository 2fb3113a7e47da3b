# Notes

## Rules that must always hold
1. Both batches are fixed before I play, and a hunt has the same data in every version of the game. Nothing that I do, such as changing the bin width, changes, loses or invents a collision.
2. I can't see the sealed batch or the real particles until my claims are locked, and after that I can't change a claim. So until then, the hunt's line in my record has "?" for the claims confirmed, the particles found and their number, and the final credibility.
3. My claim is scored only on the sealed batch, in exactly the range that I locked, and the same claims get the same verdicts in a career as in a single hunt.
4. The background estimate never looks at what's inside a bracket.
5. I can never stake more credibility than the hunt began with, or lose more than I staked. Each hunt of a career begins with exactly what the last one left me.
6. No two of my claims are ever less than 32 GeV apart.
7. The debriefing is honest about luck: its noise has no particles in it, and is measured as my bumps were.
8. The debriefing calls my claim "particle" exactly when a real particle's mass is inside its bracket, and that particle's line then names it.
9. Once I've seen anything of a hunt's sealed batch, that hunt counts in my career exactly once, with the claims that I locked, even if I quit, the game is killed, or it's open twice. When it's behind me, it has the same line in my record, wherever I open that from.
10. Opening and closing my record changes nothing: not my claims, my credibility, my place on the chart or my career's file.
11. An arrow, Home, End, PgUp, PgDn, Delete, a function key or a mouse report, with any modifier, does just what it does when whole, if its pieces come within 200 ms of each other.
12. A start that fails before showing a screen creates and changes no file.

## Other rules
**The search**
- A bracket is a whole number of bins, and at most 128 GeV wide. Changing the bin width keeps its size in bins, and never moves a claim.
- A claim that's refused gets one notice. An overlap with any claim comes first, then being too near one, then too little credibility, and being a sixth claim last. The notice names the earliest letter that it applies to.
- A notice stays until the next key or paste. A paste does nothing else.
- x withdraws the earliest claim that the bracket overlaps. That's a full refund, and the later claims then move up a letter.
- The player may unseal with no claims, or with credibility unspent, which she keeps.
- The credibility's dots are left out if its line would be too long for the window. The claims' dots then become numbers in the same way, all at once, as in ●6.

**The chart**
- A bar that runs past the top of the lower plot ends in ▲, and one past its bottom in ▼. The top is +4σ, and the bottom depends on the window's height. A bar's length is rounded to an eighth of a row first.
- A particle's ★ takes the place of any mass on the axis that it lands on, and one claim's letter may hide another's in the same column.

**The statistics**
- A hunt has no particle one time in eight, and three just as often. Each adds 3.8 to 5.4 times the scatter of the background under its peak, which the readout shows as up to 0.3σ less on average.
- Each batch's background is fitted to that batch alone, without the current bracket or any claim. Adding a claim usually shifts another's significance by a few tenths at most, but the shift can pass 3σ when wide claims fill the low end. A particle that isn't bracketed can lower a wide bracket near it by over 1σ.
- A significance is rounded down to a tenth, and the verdict uses the number that's shown.
- Noise may make its bump anywhere, since the player could have bracketed any range. Its fit leaves out only its own best bracket. Noise that ties with a claim counts as having done as well.

**The debriefing**
- An edge is one claim's share of one particle. Smaller shares in two claims, or of two particles, don't add up to one.
- The σs on a particle's line are for its peak, which reaches 1.4 standard deviations to each side.
- A single hunt's score is followed by a remark, which changes at 4, 10, 11, 16 and 22. A career's has none.
- The next hunt has the next number, and 0 follows 4294967295.

**The record**
- A sealed hunt's line counts the claims that stand so far, and has the credibility that the hunt began with, staked or not. The career isn't over while its hunt is sealed, even the fifth, and Enter then does nothing in the record.
- The debriefing lists only n for the record, and the record only Esc for going back, though r does both.

**A career's file**
- It's legal if its claims could have been played, in order, by the rules. It holds no scores, which are worked out again on resuming. A folder, a pipe, a device or a file of over 1 MiB is refused unread.
- A symbolic link is followed, and stays a link. It's refused for the same reason as what it leads to, under its own name. One that leads nowhere is refused too.
- A FILE that exists and is refused gets its own reason, with or without a terminal. For a missing one, the lack of a terminal comes first.
- Only a failing disk can break rule 12. It may keep an empty hidden file beside FILE, until the next save. And if it reports an error when a new career is already in place, and then can't read that back, the career stays, since another window may have opened it.
- Any save in another window counts as moving on, even a claim that was then withdrawn. Only opening the career there doesn't. A key that the rules refuse gets their notice, since it has nothing to save.
- A save fails if it has waited 5 seconds, as for another game that was suspended while saving.
- If an unsealing can't be saved, the question closes, and the notice is in the search.
- If the disk reports an error, but the file reads back with the change in it, that change counts as saved. Another window may have seen it, so taking it back could break rule 9.

**The terminal**
- A window that's too small says so, and takes no key but q. Once it's large enough again, the screen is back as it was.
- Keys that could be the front of one in rule 11, such as Esc, [ and 1, wait until 250 ms after the last of them, or until a key shows that they aren't. They then act as they were typed, so Esc and 1 are Alt-1 only if they came within 50 ms. If the terminal closes first, they're dropped.
- Some terminals send Alt and an arrow as Esc and that arrow. So Esc and then a real arrow, within a quarter of a second, are one Alt key, which does nothing. The same goes for the other keys in rule 11.
