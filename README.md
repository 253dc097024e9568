# Waltz in Seven

A puzzle for the terminal. The band plays seven beats to the bar, and you have to carry a note across seven ballrooms without breaking step. Then there are 999 encores, which the game composes from their numbers. There's no clock: the band waits for your key.

    stet build
    tmp/main
    tmp/main --encore 12

It needs a UTF-8 terminal of at least 80 by 24, and says so in a smaller one. It can have 256 colours, 16 or none.

## How to play
You are the `@`. Stop on the `♥`. The bar at the top says what the next beat demands:

- **A glide:** two tiles, the way that you face.
- **A step:** one tile in any direction, without turning.
- **A turn:** a quarter to either side, in place.

Couples repeat the figures that are spelled out beside the floor. Stand next to a lead marked `+`, and he offers his hand if the next whole figure is clear. Take it, and he carries you until that figure ends, which is the only way over the open floor (`~`). In later rooms couples change partners, and a chaperone (`òó`) dances in three and catches you wherever she looks (`!`).

A couple's track is marked `•`, and its figure begins and ends at `◇`. A hand sets you down at `◎`. Your safe moves are marked in green, and a turn toward a wall is marked on your own tile.

| Key | What it does |
|-|-|
| Arrows, or w a s d | Spends a beat in that direction |
| Space | Spends a beat to take an offered hand |
| u or Backspace | Takes back the last beat, or a misstep |
| 1 to 7 | Before your first beat, chooses the beat on which the band comes in |
| r | Restarts the room, from the same beat |
| h | Gives a hint |
| p or Esc | Opens the programme, where 1 to 7 begin a room |
| e | In the programme, asks for an encore's number |
| Enter | Leaves the programme, or goes on after a delivery |
| q | Quits. If you have a best or a crossing under way, it asks first, and y quits |

Nothing is saved when you quit. Alt with a key counts as Esc and then that key, except that Alt+`[` and Alt+Shift+`O` do nothing on their own, since arrow keys begin with the same bytes.

## Another beat
The band comes in on beat 1 unless you choose another, which makes a new dance of a room that you know. Only the band moves: you and the dancers start as usual. The best in the heading, the marks and the hints follow your choice, which lasts until you begin a room or an encore. From some beats there's no way across, and the game says so and keeps the beat that it had.

These crossings are for fun. Only one from beat 1 counts in the programme.

## Encores
Type or paste a number from 1 to 999 and press Enter, or just press Enter for the lowest that you haven't delivered this evening. Backspace removes a digit, and Esc cancels. A number always gives the same ballroom, so you can swap numbers with other players. From beat 1, the best crossing takes 15 to 40 beats, and they come in threes:

- **1, 4, 7 and so on** have couples in your way.
- **2, 5, 8 and so on** add open floor, so you need a hand.
- **3, 6, 9 and so on** add a change of partners and a chaperone too.

## What's proved
These rules hold in any room and on any beat, wherever the band came in. The proofs don't cover reading a room's plan and figures, reading your keys or drawing the screen, which are only tested. Nor is it proved that the game never crashes or hangs.

- **Figures.** Every figure is in its starting pose after exactly its stated number of beats, and at no beat in between.
- **Partners.** Two couples that change partners do so each time that their figures end together, and at no other time.
- **Offers.** A hand is offered exactly when you're beside a lead marked `+`, holding no hand, and the next whole figure is clear. Clear means that you'd meet no wall, pillar, other dancer or gaze, counting the middle of each glide and passing through someone. If two leads could offer, the one who is listed first does.
- **Rides.** A hand that you take carries you beside its couple, whichever dance key you press, and lets go exactly when its figure ends. Every beat of the ride is clear.
- **Your own steps.** A step is accepted exactly when it's the one that the beat demands, is clear, and keeps off the open floor. It spends one beat. Any other leaves you where you were, and stops the dance.
- **Choosing a beat.** Once you've danced or broken step, it does nothing. Until then, either the band comes in on that beat of the same room, with you on the entrance, or it's refused and nothing else changes. Your first dance key spends the beat on which the band comes in, and beat 1 follows beat 7. A beat is refused only if there's no way across from it, but that part is only tested.
- **Only the band moves.** Its beat makes no difference to where the dancers are, who leads whom, what the chaperone sees or which hands are offered.
- **Your bests.** A delivery from beat 1 is recorded if it's your best in that room or encore. Nothing else changes the record.
- **Taking back.** It restores the crossing just as it was before the last move or misstep. Restarting puts you on the entrance and keeps the band's beat, and hints and opening or closing the programme don't move you.
- **Going on.** It puts you on the entrance of the next room or encore. After room 7 or encore 999, it opens the programme instead. Going on, like beginning any room or encore, brings the band in on beat 1.
- **Choosing an encore.** Enter begins the one whose number you typed. If you typed nothing, it begins the lowest that you haven't delivered from beat 1 this evening, or encore 1 if you've delivered them all. A zero leaves you where you were.
- **Pasting.** It changes nothing but the request for a number, so it spends no beat and begins no room. What it types is only tested.
- **Quitting.** `q` quits at once exactly when you have no best, and your crossing is delivered or has no beat danced. Otherwise it asks, and the game quits only at `y`. Asking, and putting the question away, change nothing else. Ctrl-C and signals still end the game at once.
- **The same encore.** Apart from the band's beat, the room that you dance in is the one that's composed from that number alone, whatever you played before.
- **Where you stand.** You're never in a wall, a pillar, another dancer or the chaperone's gaze, from the entrance on, whatever you have taken back.

## What's checked as it runs
Each of the seven rooms is checked at start-up, and the game doesn't start if one fails. An encore is checked as it's composed, and drafts are thrown away until one passes. Either is checked again when you choose a beat. It's proved that the room you're dancing in, from that beat, has passed these checks, and that passing means what's said here:

- **A rehearsal.** The entrance is parquet, with nobody on it or watching it. However long the band plays, no dancer meets a wall, a pillar or another dancer.
- **A route.** One is searched for, and then danced from the entrance to the `♥` by the rules above.
- **Its best crossing.** No crossing from that beat is shorter than that route. The heading shows its length as the best, which like the rest of the screen is only tested.

An encore has two more checks, from beat 1, and it's proved that passing them means this:

- **Its length.** The best crossing takes 15 to 40 beats.
- **What's in the way.** Encores 1, 4, 7 and so on could be crossed in fewer beats without their couples, and 3, 6, 9 and so on without their chaperone.

## What's only tested
Many of these are compared with a plain model of the rules, in src/model.tests, which shares no code with the game.

- That a good figure or room is accepted, and that a change of partners has to name two of the room's couples.
- The rest of what NOTES.md says of encores: that each can be composed, has the bar, couples, names and features of its kind, needs a hand if it should, is unlike the others, appears within a second and fits the screen along its best crossing. All 999 are tried, and a fingerprint of their rooms shows if a change to the code alters one.
- That a beat is refused only if there's no way across from it. Every beat of every room and encore is compared with the model, and the screen fits 80 by 24 after each is asked for.
- That hints are right. They're compared with the model on random detours and dead ends, from every beat of each room's route wherever the band comes in, and in random rooms.
- The reason that's given for a misstep. Offers and actions are compared with the model on every tile and beat of the seven rooms, and in random rooms.
- The marks for your choices, the gaze and the end of a ride. They're compared with the model on random detours in the seven rooms and in some encores, from beat 1 and from others.
- That every mark can be seen, and that the couples and the chaperone differ in colour. Screens are read back through a terminal emulator, and with 16 colours their contrast is measured as xterm and the Linux console show them. A fingerprint shows if the floor's look changes with 256 colours or none.
- That no key is lost after Esc. Every pair of printable ASCII characters is tried behind it, except those that begin with `[` or `O`.
- That a paste is told from typing, and does nothing unless a number is asked for. This needs a terminal that marks its pastes, as most do.
- Reading the floor plans and the figures' notation.
- Which key calls which action, typing a number, `--encore`, the count of encores delivered, and the rest of the screen.
