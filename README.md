# Waltz in Seven

Waltz in Seven is a puzzle game for the terminal. The band plays seven beats to the bar, each beat demands its own kind of step, and you have to carry a note across a ballroom without breaking step. There are seven ballrooms, and then 999 encores, which the game composes from their numbers. There's no clock, so you can plan for as long as you like while the band waits for your key.

It needs a UTF-8 terminal of at least 80 by 24, and says so in a smaller one. The terminal can have 256 colours, 16 or none. Nothing is saved when you quit.

## A first crossing
Build the game, and start it:

    stet build
    tmp/main

It opens at the programme, which lists the rooms. Press `1` to begin the first, and then press these 13 keys, one for each beat:

    d w s w w d d d d d s s d

You arrive on the `♥`, and below the floor the game says:

    Delivered in 13 beats. Nobody could do it in fewer!
    The note says: “I have saved you a dance.”
    Press Enter to carry the reply.

Press Enter to go on to room 2, or `q` and then `y` to quit.

## How to play
You are the `@`, and you have to stop on the `♥`. The bar at the top says what the next beat demands:

- **A glide** takes you two tiles, the way that you face.
- **A step** takes you one tile in any direction, without turning.
- **A turn** turns you a quarter to either side, in place.

Your safe moves are marked in green, and a turn toward a wall is marked on your own tile. Any other move breaks step, which stops the dance until you take it back or restart.

Couples repeat the figures that are spelled out beside the floor. A couple's track is marked `•`, and its figure begins and ends at `◇`. Stand next to a lead marked `+`, and he offers his hand if the next whole figure is clear. If two leads could offer, the one who is listed first does. Take the hand, and each dance key carries you on for a beat, until the figure ends and you're set down at `◎`. That's the only way over the open floor (`~`).

In later rooms, two couples change partners whenever their figures end together, and a chaperone (`òó`) dances in three and catches you wherever she looks (`!`).

| Key | What it does |
|-|-|
| Arrows, or w a s d | Spends a beat in that direction |
| Space | Spends a beat to take an offered hand |
| u or Backspace | Takes back the last beat, or a misstep |
| 1 to 7 | Before your first beat, chooses the beat on which the band comes in |
| r | Restarts the room, from the same beat |
| h | Gives a hint |
| p or Esc | Opens the programme, where 1 to 7 begin any of the rooms |
| e | In the programme, asks for an encore's number |
| Enter | Leaves the programme. After a delivery, it begins the next room or encore, or opens the programme after room 7 or encore 999 |
| q | Quits. If you have a best or a crossing under way, it asks first, and y quits |
| Ctrl-C | Quits at once |

Alt with a key counts as Esc and then that key, except that Alt+`[` and Alt+Shift+`O` do nothing on their own, since arrow keys begin with the same bytes.

### Another beat
The band comes in on beat 1 unless you choose another, which makes a new dance of a room that you know. Your first dance key spends the chosen beat, and beat 1 follows beat 7. Only the band moves: you and the dancers start as usual. The best in the heading, the marks and the hints follow your choice, which lasts until you begin a room or an encore, even the same one. From some beats there's no way across, and the game says so and keeps the beat that it had.

These crossings are for fun. Only one from beat 1 counts as a best in the programme, or as an encore delivered.

### Encores
Press `e` in the programme, type or paste a number from 1 to 999, and press Enter. Backspace removes a digit, and Esc cancels. Enter alone begins the lowest encore that you haven't delivered this evening, or encore 1 if you've delivered them all. You can also start the game in one, as with `tmp/main --encore 12`. Pasting needs a terminal that marks its pastes, as most do.

A number always gives the same ballroom, so you can swap numbers with other players. From beat 1, the best crossing takes 15 to 40 beats, though from another it may take fewer or far more. Encores come in threes:

- **1, 4, 7 and so on** have couples in your way.
- **2, 5, 8 and so on** add open floor, so you need a hand.
- **3, 6, 9 and so on** add a change of partners and a chaperone too.

## What's proved, and what's only tested
The rules of the dance are proved, for any room and any beat, wherever the band came in. Reading your keys and drawing the screen are only tested. It isn't proved that the game never crashes or hangs.

`stet prove` checks the proofs, and `stet test --scripts` runs the tests. Many tests compare the game with a plain model of the rules, in src/model.tests, which shares no code with it.

### The dance
**It's proved that you can make just the moves that the rules allow.** A step is accepted exactly when it's the one that the beat demands, is clear, and keeps off the open floor. It spends one beat, and any other step stops the dance where it was. Clear means that you'd meet no wall, pillar, other dancer or gaze, counting the middle of a glide and passing through someone. You never stand in any of those, whatever you have taken back.

**It's proved that a hand is safe to take.** One is offered exactly when you're beside a lead marked `+`, holding no hand, and the next whole figure is clear. It carries you beside its couple, every beat of the ride is clear, and it lets go exactly when the figure ends.

**It's proved that the dancers keep time.** Each figure is back in its starting pose after exactly its stated number of beats, and no sooner. Partners change each time that their figures end together, and at no other time. The band's beat makes no difference to what any dancer does, sees or offers.

The hints, and the reason that's given for a misstep, are only tested. They're compared with the model in the seven rooms and in random ones.

### The rooms and encores
**Every ballroom is checked before you dance in it.** The seven rooms are checked at start-up, and the game doesn't start if one fails. An encore's drafts are thrown away until one passes, and either is checked again when you choose a beat. It's proved that the room you're in has passed, and that passing means this:

- The entrance is parquet, with nobody on it or watching it, and no dancer ever meets a wall, a pillar or another dancer.
- The route that was found can be danced from the entrance to the `♥`, and no crossing from that beat is shorter.
- In an encore, the best crossing from beat 1 takes 15 to 40 beats. It would be shorter without the couples in 1, 4, 7 and so on, and without the chaperone in 3, 6, 9 and so on.

**It's proved that an encore depends on its number alone,** whatever you played before.

It's only tested that floor plans and figures are read correctly, that a good room is accepted, and that one is refused if its change of partners doesn't name two of its couples. The same goes for a beat being refused only if there's no way across, which is compared with the model for every beat of every room and encore. All 999 encores are tested for the rest of their rules, here and in NOTES.md, and for appearing within a second. A fingerprint shows if a change to the code alters one.

### Your evening
**It's proved that you're moved only as you ask.** Taking back restores the crossing just as it was before the last move or misstep. Restarting puts you on the entrance and keeps the band's beat. Going on, or entering an encore's number, puts you on the entrance of the right room, from beat 1. Choosing a beat does nothing once you've danced or broken step, and until then it either takes effect or is refused with nothing else changed. Asking for a hint, opening or closing the programme, entering a zero and pasting don't move you.

**It's proved that your bests are kept.** A delivery from beat 1 is recorded if it's your best in that room or encore, and nothing else changes the record. `q` quits at once exactly when you have no best and no crossing under way. Otherwise it asks, which changes nothing else, and then quits only at `y`. Ctrl-C and signals are outside this proof, and end the game at once.

What a digit or a paste types, the count of encores delivered and `--encore` are only tested.

### The keys and the screen
**These are only tested.** The tests press keys, and read the screen back, in the seven rooms and in encores. They check that each key calls the right action, that a paste is told from typing, and that no key is lost after Esc, for every pair of printable ASCII characters that doesn't begin with `[` or `O`. They also check the best that the heading shows, and that every encore fits 80 by 24 along its best crossing.

The marks for your choices, the gaze and the end of a ride are compared with the model on random detours. A terminal emulator shows that every mark can be seen, and that the couples and the chaperone differ in colour. With 16 colours, contrast is measured as xterm and the Linux console show them. A fingerprint shows if the floor's look changes with 256 colours or none.
