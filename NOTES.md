# Notes

## Open questions
- **When may a hand be taken?** A figure ends where it began, so a ride from its first beat to its last would take the guest nowhere. So a hand may be offered on any beat, and she is set down when that figure next ends. "The next whole figure" is read as one full round of the figure from that beat, with her alongside, even if her ride is shorter. It could instead mean the rest of this figure and all of the next. That would withhold 6% of the offers in room 5 and 9% in room 7, and no best crossing would be longer.
- **May a hand lead to a dead end?** Today it may, since only the figure has to be clear. In rooms 5 and 7, some rides set her down where every dance key breaks step, and she has to take beats back. In room 7, press `w w w d Space w` and ride with Ivo to see one. A lead could instead withhold that hand, or the screen could warn of it.
- **Who changes partners?** It's read as the dancers: two couples trade leads whenever their figures end on the same beat. Only some leads offer a hand, so the hand moves from one figure to the other.
- **Should a turn toward a wall be marked?** A turn is marked on the tile that she would face, so this one has no mark, though it's allowed. A hint may ask for it, but it's never the only way across. It could be marked on her own tile.

## Rules that must always hold
1. Every ballroom that I'm offered can be crossed.
2. A dancer offers me a hand only when the next whole figure is clear.
3. Once I take a hand, I'm carried until that figure ends, and nothing trips me on the way.
4. Each figure is back in its starting pose after exactly its stated number of beats, and no sooner.
5. Each dance key spends one beat, and on my own I only ever make the step that the beat demands.
6. I never stand in a wall, a pillar or another dancer.

## Other rules
- A dance key that the beat doesn't allow breaks step, and so does Space when no hand is offered. The dance then stops as it was before that key, until it's taken back or the room is restarted.
- Keys that aren't dance keys spend no beat. Hints and taking back are free. Capital letters do nothing.
- Keys do the same however quickly they're typed. So Alt with a key, which a terminal sends as Esc and that key, counts as those two.
- She can't sit out a beat, but she can take a hand on any kind of beat.
- Two dancers collide if they need the same tile in a beat, counting the middle of a glide, or pass through each other. She may follow onto a tile that's being left.
- While she's carried, she stays on the same side of the couple (its north, say) and faces as it does. Any dance key spends one beat, and the bar keeps counting.
- A figure is clear if she'd meet no wall, pillar, other dancer or gaze. That doesn't promise a way on from where she's set down.
- If she's set down on the open floor, her next beat has to take her off it or take a hand.
- If two leads could offer a hand, the one who is listed first does.
- The chaperone sees straight ahead from where each beat leaves her, as far as a wall, a pillar or a couple. Gliding through that line counts as being seen.
- The `!` marks show the gaze of the coming beat, except on a tile where someone is standing.
- Gliding over the goal, or being carried past it, delivers nothing.
- The game refuses to start if a room's entrance isn't parquet, if a dancer begins on it or the chaperone begins by looking at it, if a dancer would ever meet a wall, a pillar or another dancer, or if a change of partners doesn't name two of the room's couples.
- Every room is open from the start. Nothing is saved, so best crossings last until the program ends.
