# Waltz in Seven

A puzzle for the terminal. The band plays seven beats to the bar, and you have to carry a note across seven ballrooms without breaking step. There's no clock: the band waits for your key.

    stet build
    tmp/main

It needs a UTF-8 terminal of at least 80 by 24.

## How to play
You are the `@`. Stop on the `♥`. The bar at the top says what the next beat demands:

- **A glide:** two tiles, the way that you face.
- **A step:** one tile in any direction, without turning.
- **A turn:** a quarter to either side, in place.

Couples repeat the figures that are spelled out beside the floor. Stand next to a lead marked `+`, and he offers his hand if the next whole figure is clear. Take it, and he carries you until that figure ends, which is the only way over the open floor (`~`). In later rooms couples change partners, and a chaperone (`òó`) dances in three and catches you wherever she looks (`!`).

| Key | What it does |
|-|-|
| Arrows, or w a s d | Spends a beat in that direction |
| Space | Spends a beat to take an offered hand |
| u or Backspace | Takes back the last beat, or a misstep |
| r | Restarts the room |
| h | Gives a hint |
| p or Esc | Opens the programme, where 1 to 7 begin a room |
| Enter | Leaves the programme, or goes on after a delivery |
| q | Quits |

## What's proved
- Every figure is in its starting pose after exactly its stated number of beats, and at no beat in between. A figure that doesn't fit is refused as it's made.
- A hand is offered only if, after each beat of the next whole figure, your place beside the couple has no wall, pillar or dancer in it.
- A hand that you take carries you beside its couple, whichever dance key you press, and lets go exactly when its figure ends.
- A move spends exactly one beat, or else leaves you where you were. On your own, it's the step that the beat demands.
- No beat leaves you in a wall, a pillar or another dancer, whatever you have taken back.

## What's checked as it runs
Before any room is offered, a route is searched for and then danced by the game's own rules. It's proved that a crossing can't begin in a room that skipped this check.

## What's only tested
- Collisions in the middle of a beat, and the chaperone's gaze. Both also count against an offer.
- That a hand is offered whenever it should be, which is compared with a plain model on every tile and beat of every room.
- That legal steps are accepted, the open floor, changing partners, and that the dancers keep clear of each other and of the entrance.
- That routes and hints are the shortest, taking back, the keys and the screen.
