# Notes

## Open questions about the spec
- Is "a million collisions" one half of the data, or both? The player is said to have a million before the second half is unsealed, so each batch has a million.
- With several brackets, is "the bracketed range" one of them, or all? The estimate leaves out all of them, so that one bump can't raise the background under another.
- Must noise make its bump in the same place as hers? No: she could have bracketed any range, so the noise may too.

## Rules that must always hold
1. Both batches are fixed before I play. Nothing that I do changes a collision.
2. Changing the bin width never loses or invents a collision.
3. I can't see the sealed batch or the real particles until my claims are locked, and after that I can't change a claim.
4. My claim is scored only on the sealed batch, in exactly the range that I locked.
5. The background estimate never looks at what's inside a bracket.
6. I can never stake more credibility than I have, or lose more than I staked.
7. The debriefing is honest about luck: its noise has no particles in it, and is measured as my bumps were.
