# Hunt for the Bump

A terminal game of searching a noisy histogram for a new particle. SPEC.md describes it.
