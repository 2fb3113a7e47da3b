# Hunt for the Bump

This is a terminal game about telling a discovery from luck. You are a physicist with a million invented collisions, plotted by mass. A new particle would show as a bump above the smooth background, and there may be up to three, or none. But if you look in enough places, chance makes good bumps too.

So you bracket the bumps that you believe in, stake your credibility on them, and then unseal a second million collisions to test those exact ranges. A real particle usually shows up again, and a lucky bump melts away.

    stet build
    tmp/main                        # a random hunt
    tmp/main 4                      # hunt number 4, which has the same data each time
    tmp/main --career mine.json     # start or resume a career of five hunts

The game needs a terminal of at least 80 columns by 24 rows, with color.

## Reading the screen
Mass runs from left to right, in a unit called GeV. The collisions are sorted by mass into bins, and each bar is one bin. Your bracket is the range that's marked ┗━┛ on the axis, and the top row shows which part of all the masses is in view.

**σ (sigma) measures how surprising a count is.** Counts scatter around the background by chance, and 1σ is the usual size of that scatter. In a range that you pick beforehand, chance reaches 2σ about once in 40 tries, and 3σ about once in 700. But there are thousands of ranges to pick from, so the best bump in pure noise is usually near 4σ.

- **The upper plot, "events",** counts the collisions in each bin. The part of a bar that's above the background has a warmer color.
- **The lower plot, "excess",** takes the background away, and shows what's left of each bin in σ. Its scale is the same at every mass, so this is the place to look for bumps.
- **The readout** under them gives the collisions seen in your bracket, the background expected there, and the difference, as a count and in σ.

Real peaks are about 10 to 30 GeV wide, so they show best in bins of 4 or 8 GeV.

## Making a claim
You start with 10 credibility. The louder you announce a bump, the more you stake, and the more you can win.

| Key | Where you announce it | Stake | Prize |
|-|-|-|-|
| 1 | At a seminar | 2 | 4 |
| 2 | In a paper | 4 | 6 |
| 3 | At a press conference | 6 | 7 |

You may make up to five claims, with at least 32 GeV between any two, and you can withdraw one until you unseal. Unsealing locks them, and each then gets its verdict from the sealed batch alone.

| The sealed batch shows | Verdict | What happens |
|-|-|-|
| 3σ or more | CONFIRMED | You keep your stake, and win the prize. |
| At least 2σ, but under 3σ | INCONCLUSIVE | You keep your stake. |
| Under 2σ | REFUTED | You lose your stake. |

The debriefing then reveals the real particles, and says how many of 1,000 batches of pure noise made a bump as good as yours.

## A first hunt
Run `tmp/main 4`, which opens on the rules, and press these keys.

| Press | What happens |
|-|-|
| Enter | The search begins, with all the masses in view. |
| ↑ three times | The top line says `8 GeV bins`. |
| End | The bracket goes to `4272–4296 GeV`. To its left, two tall bars stand together in the lower plot. |
| PgUp | It jumps to `4016–4040 GeV`. |
| ← ten times | It covers those bars, and the readout says `3936–3960 GeV  seen 1,483  background 1,335  excess +148  3.9σ`. |
| 3 | You hold a press conference, and have `4 left` to stake. |
| u | The game asks `Unseal the second batch?` |
| y | After a moment, it says `The sealed batch shows 5.1σ: CONFIRMED. You gain 7 credibility.` |
| Enter | The debriefing shows `credibility 10 → 17` and `Real particle at 3943 GeV`. |

Give the noise a few seconds, and your claim's line ends in `625 in 1,000`. Most batches with no particle at all had a bump as good as yours, which is why it took the sealed batch to settle it. Press `n` for the next hunt, or `q` to quit.

## The keys
| Key | What it does |
|-|-|
| ← → or h l | Pan by one bin. |
| PgUp PgDn, Shift-← → or H L | Pan by 32 bins. Home and End go to the ends. |
| ↑ ↓, + - or k j | Make the bins finer or coarser, from 1 to 64 GeV. |
| [ ] | Narrow or widen the bracket. |
| 1 2 3 | Claim the bracket. |
| Tab | Go to the next claim. In the view of the data, it visits the real particles too. |
| x | Withdraw the claim in the bracket. |
| u | Lock your claims and unseal, once you've answered `y`. |
| Enter or Space | Go on from the rules, or through the verdicts. |
| v | View the data from the debriefing. There `b` switches batches, and `v` or Esc goes back. |
| n | Start the next hunt from the debriefing or, in a career, open your record. |
| r | Open or close your record, in a career. |
| ? | Show the rules while you search. Esc goes back too. |
| q | Quit. |

## Careers
A single hunt always starts from 10, and saves nothing. A career is five hunts with consecutive numbers. The first starts from 10, and each other with the credibility that the last one left, all of which you may stake.

`--career FILE [HUNT]` resumes the career in FILE. If there's no FILE, it creates one, at HUNT or a random hunt. Each claim, withdrawal, unsealing and start of a hunt is saved before the screen shows it. So you can quit at any time, and resume in the search, or in the debriefing if the hunt was unsealed.

Your record opens only from the search, the debriefing or the view of the data. It has a line for each hunt so far, where a particle counts as found if a confirmed claim holds its mass. Esc or `r` goes back to where you were, and once the hunt is unsealed, Enter starts the next.

The career is over after the fifth hunt, or sooner if one leaves you under 2. Until then the record lists these endings, and afterward only your own.

| Credibility | Ending |
|-|-|
| 0–1 | You leave physics for finance. |
| 2–10 | Your contract is not renewed. |
| 11–29 | You get tenure. |
| 30–49 | You are offered a chair. |
| 50 or more | Stockholm is on the phone. |

## The fine print
**Brackets.** A bracket includes its lower mass but not its upper one. The 32 GeV between claims runs from the lower one's upper mass to the higher one's lower mass. A claim that's refused costs nothing.

**The background** is fitted without any of your claims, so adding a claim can shift another's σ. The shift is usually small, but several wide claims at low masses can turn a confirmed claim into a refuted one, or the reverse. A particle that you haven't claimed is fitted as background, so it can change a verdict too.

**The truth.** The debriefing calls a claim "particle" if its bracket holds a real particle's mass. Otherwise it's "edge" if it holds at least a twentieth of the collisions that one particle adds to an average batch, and "chance" if not. None of that changes a verdict, so chance can be confirmed and a real particle refuted. Each particle's ★ line names the claim that holds its mass, or else says whether you caught its edge or missed it.

**A start that fails.** The game refuses a FILE that it can't read or create, one that isn't a whole, legal career, and a HUNT that isn't that career's first. It then says why, exits with 1, and leaves FILE as it was. A start with no terminal creates no career.

**A save that fails.** The key then has no effect, and you can try again. If the career has moved on in another window, the key has no effect either, and you have to quit and resume it.

**Cheating.** FILE holds your first hunt's number, your claims and what you've unsealed, and nothing of the data or the particles. The game doesn't stop you from restoring an old copy of FILE, or editing it into another legal career. It shows each hunt's number, so you could also look ahead by playing that number alone. A hard link to FILE counts as a copy, and isn't the same career open twice.

**Without color,** as with NO_COLOR, the upper plot has false gaps, and some bars are too short.

**On a slow link,** an arrow, Home, End, PgUp, PgDn, Delete, a function key or a mouse report can arrive in pieces. It does just what it does when whole, if the pieces come within 200 ms of each other. After a longer pause, they may be read as typing, and that can make a claim. Esc is the first of those pieces, so alone it takes a quarter of a second to act.

## What's proved
The compiler proves these rules for every hunt and every key. They're about what the game works out and keeps, and not how it's drawn. They don't rule out a crash.

- **The data.** Each batch has exactly a million collisions, and at every bin width each bin counts just its own. No key changes a batch or the particles until you start the next hunt. The particles that are revealed are the ones that both batches were made from.
- **The seal.** Until your claims are locked, no screen is given the hunt's results, which hold the sealed batch and the particles. After that, no key adds, moves or withdraws one of that hunt's claims.
- **Your claims.** A claim is for the bracket's range. It's accepted exactly when it comes before unsealing, is affordable, isn't a sixth, is at least 32 GeV from every other and, in a career, is saved. You can't stake more than the hunt began with, or lose more than you staked.
- **The score.** A claim is measured in the sealed batch alone, in the bracket that was locked. You end with what you began with, plus the prize of each claim with 3σ or more, less the stake of each with under 2σ.
- **The background.** The collisions inside a bracket can't change the background that it's measured against, and those inside one claim can't change another's σ.
- **The debriefing.** A claim counts as "particle" exactly when it holds a real particle's mass, and that particle is then credited to it. The noise is drawn with no particles, and each batch of it counts for one bump, which is measured by the same function as yours.
- **Careers.** The first hunt starts with 10, and each other with exactly what the last one left, which has no effect on its batches. There's a next hunt exactly when fewer than five have been played and 2 or more is left. Going on adds the hunt to the record once. Short of starting the next hunt, using the record changes no claim, score or place on the chart, and saves nothing.
- **Saving.** No key leaves a career with a claim or an unsealing that wasn't saved, or takes back a hunt that was unsealed. Each save is made on condition that the file is as this game last read or wrote it. No file is written until the game has the terminal.

## What's only tested
Everything else rests on tests, and these are the main parts of it.

- **The keys and the screens.** This includes the hunt above, that unsealing waits for your yes, that every screen fits 80 by 24, and keys that arrive in pieces. Whole hunts and careers are played beside a plain model, which checks the numbers that are shown.
- **That no screen gives a secret away by another route.** Hunts that share only their open batch have to look the same until unsealing.
- **The statistics.** This is the arithmetic that gives a background and a σ, the independence of the batches, how common and strong the particles are, and that a hunt keeps its data from one version to the next.
- **The rest of the scoring and the debriefing.** This is the sizes of the stakes and prizes, telling an edge from chance, the record's counts and endings, and finding and counting the best bumps in the noise. The search for those is approximate, and in 1,500 batches it fell short twice, by 0.1σ.
- **The disk.** A career resumes as it was saved, a damaged file is refused, and a failed start leaves the disk as it was. Only one of several games can save over the same file, and a failing disk, a power cut or a kill leaves a whole career.
