# Notes

## Open questions about the spec
- Some terminals send Alt and an arrow as Esc and that arrow. So Esc and then a real arrow, within a quarter of a second, can't be told from that key in pieces. Rule 15 comes first, so the two are read as Alt and the arrow, and do nothing. The same goes for Home, PgUp and the other such keys. Would you rather have both act?

## Rules that must always hold
1. Both batches are fixed before I play. Nothing that I do changes a collision, and a hunt has the same data in every version of the game.
2. Changing the bin width never loses or invents a collision.
3. I can't see the sealed batch or the real particles until my claims are locked, and after that I can't change a claim.
4. My claim is scored only on the sealed batch, in exactly the range that I locked.
5. The background estimate never looks at what's inside a bracket.
6. I can never stake more credibility than I have, or lose more than I staked.
7. The debriefing is honest about luck: its noise has no particles in it, and is measured as my bumps were.
8. The debriefing calls my claim "particle" exactly when a real particle's mass is inside its bracket, and that particle's line then names it.
9. No two of my claims are ever less than 32 GeV apart.
10. Once I've seen anything of a hunt's sealed batch, that hunt counts in my career exactly once, with the claims that I locked, even if I quit, the game is killed, or it's open twice.
11. Each hunt of a career starts with exactly what the last one left me, and I can never stake more than that.
12. The same claims get the same verdicts in a career as in a single hunt.
13. Opening and closing my record changes nothing: not my claims, my credibility, my place on the chart or my career's file.
14. A hunt that's behind me has the same line in my record, wherever I open it from.
15. An arrow, Home, End, PgUp, PgDn, Delete, a function key or a mouse report, with any modifier, does just what it does when whole, if its pieces come within 200 ms of each other.
16. A start that fails before showing a screen creates and changes no file.
17. Until a hunt is unsealed, its line in my record has "?" for the claims confirmed, the particles found and their number, and the final credibility.

## Other rules
- Each batch has a million collisions.
- The hunt's number stays on the screen. The seal needn't hold against a player who replays that hunt.
- A bracket is a whole number of bins, and at most 128 GeV wide. It includes its lower mass but not its upper one. Changing the bin width keeps its size in bins, and never moves a claim.
- A claim that's refused costs nothing, and gets one notice. An overlap with any claim comes first, then being too near one, then too little credibility, and being a sixth claim last. The notice names the earliest letter that it applies to.
- x withdraws only a claim that the bracket overlaps. That's a full refund until unsealing, and the later claims then move up a letter.
- The player may unseal with no claims, or with credibility unspent, which she keeps. Outside a career, nothing is carried to the next hunt or saved.
- Each batch's background is fitted to that batch alone. It leaves out every claim and the current bracket, so a claim's significance can shift in either batch when another is added, and that can tip a close verdict. The shift is usually a few tenths at most, but it can pass 3σ when wide claims fill the low end. A particle that isn't bracketed is fitted as background, which can lower a wide bracket near it by over 1σ.
- Noise may make its bump anywhere, since the player could have bracketed any range. Its fit leaves out only its own best bracket, and the search for that bracket is approximate.
- A significance is rounded down to a tenth, and the verdict uses the number that's shown. Noise that ties with a claim counts as having done as well.
- A verdict doesn't depend on the truth, so chance can be confirmed and a real particle refuted.
- An edge is one claim's share of one particle. Smaller shares in two claims, or of two particles, don't add up to one.
- The σs on a particle's line are for its peak, which reaches 1.4 standard deviations to each side.
- A hunt has no particle one time in eight, and three just as often. Each adds 3.8 to 5.4 times the scatter of the background under its peak, which the readout shows as up to 0.3σ less on average.
- A bar that runs past the top of the lower plot ends in ▲, and one past its bottom in ▼. The top is +4σ, and the bottom depends on the window's height. A bar's length is rounded to an eighth of a row first.
- A particle's ★ takes the place of any mass on the axis that it lands on, and one claim's letter may hide another's in the same column.
- The next hunt has the next number, and 0 follows 4294967295.
- In the search, the credibility's dots are left out if its line would be too long for the window. The claims' dots then become numbers in the same way, all at once, as in ●6.
- A career's file is legal if its claims could have been played, in order, by the rules. It holds no scores, which are worked out again on resuming. A folder, a pipe, a device or a file of over 1 MiB is refused unread. A link to one gets the same reason, under the link's name.
- A FILE that exists and is refused gets its own reason, with or without a terminal. For a missing one, the lack of a terminal comes first.
- Only a failing disk can break rule 16. It may keep an empty hidden file beside FILE, until the next save. And if it reports an error when a new career is already in place, and then can't read that back, the career stays, since another window may have opened it.
- Any save in another window counts as moving on, even a claim that was then withdrawn. Only opening the career there doesn't. A key that the rules refuse gets their notice, since it has nothing to save.
- A save fails if it has waited 5 seconds, as for another game that was suspended while saving.
- If an unsealing can't be saved, the question closes, and the notice is in the search.
- If the disk reports an error, but the file reads back with the change in it, that change counts as saved. Another window may have seen it, so taking it back could break rule 10.
- A sealed hunt's line in the record counts the claims that stand so far, and has the credibility that the hunt began with, staked or not. The career isn't over while its hunt is sealed, even the fifth, and Enter then does nothing in the record.
- r does nothing on the rules screen, in the question before unsealing, during the verdicts or outside a career. The debriefing lists only n for the record, and the record only Esc for going back.
- Keys that could be the front of one in rule 15, such as Esc, [ and 1, wait until 250 ms after the last of them, or until a key shows that they aren't. They then act as they were typed, so Esc and 1 are Alt-1 only if they came within 50 ms. If the terminal closes first, they're dropped.
