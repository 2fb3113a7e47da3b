# Hunt for the Bump

A terminal game. You have a million invented collisions, plotted by mass, and there may be up to three new particles among them. Most of the bumps are chance. Bracket a few, stake your credibility on them, and then unseal a second million to test those exact ranges. The debriefing reveals the real particles, and how often 1,000 batches of pure noise made a bump as good as yours.

    stet build
    tmp/main        # a random hunt
    tmp/main 4      # hunt number 4, which has the same data each time

It needs a terminal of at least 80 columns by 24 rows.

| Key | What it does |
|-|-|
| ← → or h l | Pan by one bin |
| PgUp PgDn, Shift-← → or H L | Pan by 32 bins. Home and End go to the ends |
| ↑ ↓, + - or k j | Make the bins finer or coarser, from 1 to 64 GeV |
| [ ] | Narrow or widen the bracket |
| 1 2 3 | Claim the bracket at a seminar (stake 2 to win 4), in a paper (4 to win 6) or at a press conference (6 to win 7) |
| Tab, x | Go to the next claim, withdraw the claim in the bracket |
| u | Lock your claims and unseal |
| v, b, n | After unsealing: view the data, switch batches there, start the next hunt |
| ?, q | Show the rules while you search, quit |

You start with 10 credibility. A claim wins its prize if the sealed batch shows 3σ or more in its bracket, and loses its stake below 2σ.

## What's proved
- Each batch has exactly a million collisions, and staking, withdrawing and unsealing change neither batch nor the particles.
- At every bin width, each bin holds just its own collisions, and the total is the same.
- A hunt gives no results until it's unsealed, and after that no claim can be added or withdrawn. Its results are the only way to the sealed batch and the particles, which are private to src/hunt.stet.
- A claim is scored on the sealed collisions in the bracket that was locked. The open batch and the real particles have no part in the score.
- Nothing inside a bracket can change the background that it's measured against, and nothing inside any claim can change the background that a claim is scored against.
- A claim is accepted exactly when it's made before unsealing, is affordable and overlaps no other. You can't stake more than 10 in all, or lose more than you staked.
- The noise in the debriefing is drawn from a spectrum with no particles.

## What's only tested
- The statistics: that the batches are independent, that the estimate is close to the true background, and that a σ means what it should.
- That the noise has the hunt's own background, and that the search of each noise batch finds its best bracket. That search ranks brackets by an approximation, and then measures the winner as yours are measured.
- The screens and keys, including that they show the right batch and that the plotted background leaves out the brackets.

Indexes and arithmetic that aren't proved safe are checked at run time.
