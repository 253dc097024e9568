# Notes

## Open questions
- **When may a hand be taken?** A figure ends where it began, so a ride from its first beat to its last would take the guest nowhere. So a hand may be offered on any beat, and she is set down when that figure next ends. "The next whole figure" is read as one full round of the figure from that beat, with her alongside, even if her ride is shorter.
- **Who changes partners?** It's read as the dancers: two couples trade leads whenever their figures end on the same beat. Only some leads offer a hand, so the hand moves from one figure to the other.

## Rules that must always hold
1. Every ballroom that I'm offered can be crossed.
2. A dancer offers me a hand only when the next whole figure is clear.
3. Once I take a hand, I'm carried until that figure ends, and nothing trips me on the way.
4. Each figure is back in its starting pose after exactly its stated number of beats, and no sooner.
5. Each dance key spends one beat, and on my own I only ever make the step that the beat demands.
6. I never stand in a wall, a pillar or another dancer.
