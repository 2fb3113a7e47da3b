# Hunt for the Bump

A terminal game. You have a million invented collisions, plotted by mass, and there may be up to three new particles among them. Most of the bumps are chance. Bracket a few, stake your credibility on them, and then unseal a second million to test those exact ranges. The debriefing reveals the real particles, and how often 1,000 batches of pure noise made a bump as good as yours.

    stet build
    tmp/main        # a random hunt
    tmp/main 4      # hunt number 4, which has the same data each time
    tmp/main --career mine.json     # start or resume a career

It needs a terminal of at least 80 columns by 24 rows. The upper plot needs color: without it, as with NO_COLOR, it has false gaps, and some bars are too short.

| Key | What it does |
|-|-|
| ← → or h l | Pan by one bin |
| PgUp PgDn, Shift-← → or H L | Pan by 32 bins. Home and End go to the ends |
| ↑ ↓, + - or k j | Make the bins finer or coarser, from 1 to 64 GeV |
| [ ] | Narrow or widen the bracket |
| 1 2 3 | Claim the bracket at a seminar (stake 2 to win 4), in a paper (4 to win 6) or at a press conference (6 to win 7) |
| Tab, x | Go to the next claim, withdraw the claim in the bracket |
| u | Lock your claims and unseal |
| v, b, n | After unsealing: view the data, switch batches there, start the next hunt or, in a career, open your record |
| r | In a career, open or close your record |
| ?, q | Show the rules while you search, quit |

On a slow link, an arrow, Home, End, PgUp, PgDn, Delete, a function key or a mouse report can arrive in pieces. It does just what it does when whole, if the pieces come within 200 ms of each other. After a longer pause, they may be read as typing, and that can make a claim. Esc is the first of those pieces, so alone it takes a quarter of a second to act.

You start with 10 credibility. A claim wins its prize if the sealed batch shows 3σ or more in its bracket, and loses its stake below 2σ.

At least 32 GeV must lie between any two claims, from the lower one's upper mass to the higher one's lower mass. A claim that's nearer is refused, and costs nothing.

The background is fitted without any of your claims. So adding a claim can shift another's σ. The shift is usually small, but several wide claims at low masses can turn a confirmed claim into a refuted one, or the reverse. A particle that you haven't claimed is fitted as background, so it can change a verdict too.

The debriefing says what each claim really held, which doesn't change its verdict or your score:
- **particle**, if the bracket holds a real particle's mass. A bracket includes its lower mass but not its upper one.
- Otherwise **edge**, if it holds at least a twentieth of the collisions that one particle adds to an average batch.
- Otherwise **chance**.

Each particle's ★ line names the claim that holds its mass, or else says whether you caught its edge or missed it.

## Careers
A single hunt always starts from 10, and writes nothing. A career is five hunts with consecutive numbers, and each starts with the credibility that the last one left. You may stake all of it, but on five claims at most.

`--career FILE [HUNT]` resumes the career in FILE. If there's no FILE, it creates one, at HUNT or a random hunt. It refuses a FILE that it can't read or create, one that isn't a whole, legal career, and a HUNT that isn't that career's first. It then says why, exits with 1, and leaves FILE as it was. A start that fails before showing a screen, as when there's no terminal, creates no career.

`r` opens your record from the search, the debriefing or the view of the data, and so does `n` in the debriefing. It has a line for each hunt so far. Until the present one is unsealed, its results show as "?". A particle counts as found when a confirmed claim holds its mass. Esc or `r` goes back to where you were, and once the hunt is unsealed, Enter starts the next.

The career is over after the fifth hunt, or sooner if one leaves you under 2. Until then the record lists these endings, and afterward only your own:

| Credibility | Ending |
|-|-|
| 0–1 | You leave physics for finance. |
| 2–10 | Your contract is not renewed. |
| 11–29 | You get tenure. |
| 30–49 | You are offered a chair. |
| 50 or more | Stockholm is on the phone. |

Each claim, withdrawal, unsealing and start of a hunt is saved before the screen shows it. So you can quit at any time, and resume in the search, or in the debriefing if the hunt was unsealed. If a save fails, the key has no effect, and you can try again. If the career has moved on in another window, the key has no effect either, and you have to quit and resume it.

FILE holds your first hunt's number, your claims and what you've unsealed, and nothing of the data or the particles. The game doesn't stop you from restoring an old copy of FILE, editing it into another legal career, or looking ahead by playing a hunt's number alone. A hard link to FILE counts as a copy, and isn't the same career open twice.

## What's proved
The proofs don't cover which key does what, how the screens are drawn, or the arithmetic that turns collisions into a σ. Those are only tested. Nor do they rule out a crash.

**The data**
- Each batch has exactly a million collisions. No key changes either batch or the particles, until you go on from the debriefing or the record to a new hunt, which is sealed and has no claims.
- At every bin width, each bin holds just its own collisions, and the total is the same.
- The particles that are revealed are the ones that were used to make both batches. That their collisions then show up is only tested.

**The seal**
- Until your claims are locked, no screen is given the hunt's results, which hold the sealed batch and the particles. Nor does any screen work out the particles from the hunt's number. That there's no other way to them, and that unsealing waits for your yes, are only tested.
- Until then, a bracket's significance depends only on the open batch and your claims.
- Once the claims are locked, no key adds, moves or withdraws one.

**The score**
- A claim is for the range of the bracket at the time. It's accepted exactly when it's made before unsealing, is affordable, isn't a sixth, is at least 32 GeV from every other and, in a career, is saved.
- No two of your claims are ever less than 32 GeV apart. You can't stake more in all than the hunt began with, or lose more than you staked.
- A claim is scored on the sealed collisions in the bracket that was locked, against a background from the sealed collisions outside all your claims. The score never looks at the open batch, or at whether a particle is really there.
- Your final credibility is what the hunt began with, plus the prize of each claim with 3σ or more, less the stake of each with under 2σ.

**Careers**
- The first hunt starts with 10, and each other with exactly what the last one left.
- There's a next hunt exactly when fewer than five have been played, and 2 or more is left. Going on adds the hunt to the record once, with its claims.
- A hunt has the same batches whatever you bring to it, so the same claims get the same verdicts as in a single hunt.
- After every key, your claims, and whether the hunt is unsealed, are just as this game last read or saved them. No key drops a hunt that was unsealed, seals it again or changes its claims.
- Unless you start the next hunt from it, using the record saves nothing, and leaves the hunt, your claims, your credibility and your place on the chart as they were. It closes only to the screen that it was opened from.
- Nothing in the present hunt changes an earlier hunt's results in the record. Its own results are left out until it's unsealed, and stay the same when you go on.
- A save counts only if its write succeeded, or the file was read back and had it. It's made on condition that the file is still as this game last read or wrote it. The only other write is the one that creates a missing file. Neither happens until the game has the terminal.
- A resumed career has the claims that were read from its file, and is sealed or unsealed as the file says. That the file reads back as it was written, and that you get back the same credibility and record, are only tested.

**The truth**
- A claim counts as "particle" exactly when a real particle's mass is in its bracket, and a particle is credited to a claim exactly when that claim holds its mass. Telling an edge from chance is only tested.

**The background**
- In either batch, the collisions inside a bracket can't change the background that it's measured against, and those inside one claim can't change another's σ.
- The chart and the readout under it are given the batch that the header names, and fit their backgrounds without the bracket or any claim.

**The noise**
- The noise is drawn from the hunt's own background, with no particles. Each batch of it counts for one bump, which is measured as yours are. Finding its best bump, and counting how often noise did as well as you, are only tested.

## What's only tested
- That the screens before unsealing give nothing away. Three hunts that share only their open batch get the same keys, and have to match in every cell and color, apart from the hunt's number. That includes a career's record (src/secrecy.tests).
- What the screens show. Whole hunts are played beside a plain model, which checks which batch each screen has, the readout, the claims and why one is refused, the question before unsealing, the verdicts, and the debriefing's numbers, truths, particles and noise (src/screens.tests). The drawing of the charts and the keys have tests of their own.
- The record's counts and endings, and that every screen of a career fits 80 by 24. Whole careers are played beside the same model, with the record read from the search, the debriefing and the view of the data, and are resumed after each hunt.
- That a key in pieces does what it does when whole, on every screen (src/main.tests), and that other typing is read as the terminal library reads it (src/keyboard.tests).
- What happens on the disk: that a damaged or illegal file is refused, that a start which fails leaves the disk as it was, that only one of several games can save over the same file, and that a failing disk, a power cut or a kill leaves a whole career (src/career_file.tests, src/app.tests, src/main.tests and test/career.stet).
- That no particle's peak can be shared between two claims, and that a hunt's data stays the same from one version to the next, which is checked for five hunts.
- The statistics: that the batches are independent, that the estimate is close to the true background, that a σ means what it should, and how common and strong the particles are.
- That there are 1,000 batches of noise, and that the search of each finds its best bracket. That search ranks brackets by an approximation, from a fit of the whole batch, and then measures the winner as yours are measured. In 1,500 batches it fell short twice, by 0.1σ.

## What's checked at run time
Indexes and arithmetic that aren't proved safe, that each estimate is a finite number, that the screens which follow unsealing have an unsealed hunt, and that the record has a career and a screen to go back to.
