# Notes

## Open questions
- **Should humidity count?** The spec names only distance and temperature, so the air is taken to be dry and still. On a humid tropical night sound is about 0.5% faster, which is 1.4 ms for each 100 m. A tower's `offset` can make up for it.
- **Is the "glide limit" a speed or a size?** Both are kept. `glide_ppm` limits how fast a tap glides, and `largest_glide` divides small corrections from large ones.
- **Is the deadline for the start of a crossfade, or for its end?** It's taken to be for the start.

## What must always hold
1. A steady tower at a whole-sample delay plays the mix exactly, bit for bit.
2. No tower plays sound that has been overwritten, or that hasn't been written yet.
3. A small correction never moves a tower faster than the glide limit, or past its target.
4. A large correction waits for a quiet passage or for its deadline, and never waits longer.
5. Each tower's delay is the time that sound takes to reach it through tonight's air.
6. Once the line is made, nothing allocates, however many towers there are.
