# Waltz in Seven

A puzzle for the terminal. The band plays seven beats to the bar, and you have to carry a note across seven ballrooms without breaking step. There's no clock: the band waits for your key.

    stet build
    tmp/main

It needs a UTF-8 terminal of at least 80 by 24.

## How to play
You are the `@`. Stop on the `♥`. The bar at the top says what the next beat demands:

- **A glide:** two tiles, the way that you face.
- **A step:** one tile in any direction, without turning.
- **A turn:** a quarter to either side, in place.

Couples repeat the figures that are spelled out beside the floor. Stand next to a lead marked `+`, and he offers his hand if the next whole figure is clear. Take it, and he carries you until that figure ends, which is the only way over the open floor (`~`). In later rooms couples change partners, and a chaperone (`òó`) dances in three and catches you wherever she looks (`!`).

| Key | What it does |
|-|-|
| Arrows, or w a s d | Spends a beat in that direction |
| Space | Spends a beat to take an offered hand |
| u or Backspace | Takes back the last beat, or a misstep |
| r | Restarts the room |
| h | Gives a hint |
| p or Esc | Opens the programme, where 1 to 7 begin a room |
| Enter | Leaves the programme, or goes on after a delivery |
| q | Quits |

## What's proved
These hold in any room and on any beat. They're about calls that return: it isn't proved that the game never panics or hangs.

- **Figures.** Every figure is in its starting pose after exactly its stated number of beats, and at no beat in between.
- **Partners.** Two couples that change partners do so each time that their figures end together, and at no other time.
- **Offers.** A hand is offered exactly when you're beside a lead marked `+`, holding no hand, and the next whole figure is clear. Clear means that you'd meet no wall, pillar, other dancer or gaze, counting the middle of each glide and passing through someone. If two leads could offer, the one who is listed first does.
- **Rides.** A hand that you take carries you beside its couple, whichever dance key you press, and lets go exactly when its figure ends. Every beat of the ride is clear.
- **Your own steps.** A step is accepted exactly when it's the one that the beat demands, is clear, and keeps off the open floor. It spends one beat. Any other leaves you where you were, and stops the dance.
- **Taking back.** It restores the crossing just as it was before the last move or misstep. Restarting puts you on the entrance, and hints and opening or closing the programme don't move you.
- **Going on.** It puts you on the next room's entrance, or after the last room opens the programme.
- **Where you stand.** You're never in a wall, a pillar, another dancer or the chaperone's gaze, from the entrance on, whatever you have taken back.

The proofs start from a room's floor and moves, once they've been read, and stop at the actions that the keys call in src/app.stet.

## What's checked as it runs
Each room is checked at start-up, and the game doesn't start if one fails. It's proved that the room you're dancing in has passed both checks, and that passing means what's said here:

- **A rehearsal.** The entrance is parquet, with nobody on it or watching it. However long the band plays, no dancer meets a wall, a pillar or another dancer.
- **A route.** One is searched for, and then danced from the entrance to the `♥` by the rules above.

## What's only tested
Many of these are compared with a plain model of the rules, in src/model.tests, which shares no code with the game.

- That a good figure or room is accepted, and that a change of partners has to name two of the room's couples.
- That routes are the shortest, and that hints are right. They're compared with the model on random detours and dead ends, from every beat of each room's route, and in random rooms.
- The reason that's given for a misstep. Offers and actions are compared with the model on every tile and beat of the seven rooms, and in random rooms.
- The marks for your choices, the gaze and the end of a ride. They're compared with the model on random detours in the seven rooms.
- Reading the floor plans and the figures' notation.
- Which key calls which action, the best crossings, and the rest of the screen.
