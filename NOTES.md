# Notes

## Open questions
- Should Alt+`[` and Alt+Shift+`O` put away the question about quitting? Any key but `y` should, but those two should also do nothing on their own. For now they do nothing, and the question stays.

## Rules that must always hold
1. Every ballroom that I'm offered can be crossed, from the beat on which the band comes in.
2. A dancer offers me a hand only when the next whole figure is clear. That's one round from the beat that I'm on, which may be any beat.
3. Once I take a hand, I'm carried until that figure ends, and nothing trips me on the way.
4. Each figure is back in its starting pose after exactly its stated number of beats, and no sooner.
5. Each dance key spends one beat, and on my own I only ever make the step that the beat demands.
6. I never stand in a wall, a pillar or another dancer.
7. The same number always gives me the same encore, on any run, whatever I played before.
8. Every encore is of its kind from beat 1, and I can cross it in the beats shown as best, and no fewer.
9. The seven rooms play as they did before there were encores.
10. The band's beat changes only the step that's demanded of me, and never what the dancers do.
11. The best in the heading is the fewest beats for the crossing that I'm dancing.
12. If I never choose a beat, I play just as I did before there was a choice.
13. I can see every mark on the floor, with 256 colours, 16 or none.
14. `q` alone never loses a best or a crossing that's under way.
15. A paste never spends a beat, begins a room or quits.

## The band's first beat
- On the floor, 1 to 7 choose the beat of the bar on which the band comes in, and spend no beat. The choice is open, and the screen says so, while no beat has been danced and she hasn't broken step. Taking everything back opens it again. At other times those keys do nothing on the floor.
- The bar keeps its order and its numbers. The first dance key spends the chosen beat, and beat 1 follows beat 7. Beats danced, figures and changes of partners are all counted from the start of the crossing.
- The best in the heading, the verdict, the marks and the hints follow the chosen beat. Choosing one clears a hint.
- A beat from which there's no way across is refused, and the band keeps the beat that it had. The refusal is shown where a hint would be, and lasts as long.
- `r` and taking back keep the choice. Beginning a room or an encore in any other way, even the same one, brings the band in on beat 1.
- Only a crossing from beat 1 counts toward the programme's bests and its encores delivered, and so toward which encore Enter alone begins. The programme's "at best" is always from beat 1.

## Encores
- What's said here of their crossings is from beat 1. From another, the best may be under 15 beats or far over 40.
- They're numbered 1 to 999. No two are alike, and none is one of the seven shifted or mirrored. Floors, entrances, goals, bars and figures all vary.
- A bar has at least one glide, step and turn. There are two or three couples, with figures of 4 to 10 beats, not all of one length. The best crossing takes 15 to 40 beats.
- Nobody in a room shares a name, and no two couples can show the same initials, even after a change of partners.
- 1, 4, 7 and so on have no open floor, chaperone or change of partners. The best crossing is longer than it would be with the couples gone.
- 2, 5, 8 and so on add open floor, and can't be crossed without taking a hand.
- 3, 6, 9 and so on also need a hand. They add two couples who change partners, only one of whose leads offers, and a chaperone, without whom the best crossing would be shorter.
- In an encore, no dancer ever stands on the goal, and a change of partners comes before the best crossing ends.
- Each passes the checks of the seven rooms, appears within a second and fits 80 by 24. None is composed until it's asked for.
- When a number is asked for, a fourth digit does nothing, and leading zeros count as digits. Enter with no digits begins the lowest encore not yet delivered this evening, or 1 if all are. Zero is refused and asked for afresh, and the refusal stays until Enter or Esc. Esc goes back to the programme, q does as it does elsewhere, and other keys do nothing.
- There, a paste of digits is as if they were typed, and spaces and line breaks around them are ignored. Any other paste, even an empty one or one with a tab, types nothing, and the screen says that only a number can be pasted. That stays until a digit is typed or pasted, even a fourth, or until Backspace, Enter or Esc. Everywhere else, including the question about quitting, a paste does nothing.
- `--encore` with anything but a whole number from 1 to 999 gets a message on standard error and status 2, and leaves the screen alone.
- After a delivery, Enter begins the next encore. After encore 999 or room 7, it opens the programme.
- The programme counts the different encores delivered this evening. It shows the last one begun, with the player's best for it, even after one of the seven rooms has been begun since.

## Quitting
- `q` asks first if the programme has any best, or if the crossing has at least one beat danced and isn't delivered, even from the programme. Otherwise it quits at once, as it does after a misstep on the first beat, or a delivery from another beat than 1.
- The question takes the place of the list of keys, and says that nothing is saved. `y` quits with status 0. Any other key, even `q` or `Y`, only puts the question away.
- Ctrl-C ends the game at once with status 130. Ctrl-Z and Ctrl-L leave the question showing, and so does a key that the game can't read, such as the middle of the keypad.

## Colours
- Each couple and its track have a colour of their own, unlike the chaperone's and that of `!`.
- With 16 colours, the couples are cyan, magenta and yellow. Tracks, `!` and the marks for her choices are on black, whatever their tile.

## Other rules
- A dance key that the beat doesn't allow breaks step, and so does Space when no hand is offered. The dance then stops as it was before that key, until it's taken back or the room is restarted.
- Keys that aren't dance keys spend no beat. Hints and taking back are free. Capital letters do nothing.
- Keys do the same however quickly they're typed. So Alt with a key, which a terminal sends as Esc and that key, counts as those two.
- The exceptions are Alt+`[` and Alt+Shift+`O`, since arrow keys begin with the same bytes. On their own they do nothing, and keys that come within 50 ms may be taken as the rest of such a key.
- She can't sit out a beat, but she can take a hand on any kind of beat.
- Two dancers collide if they need the same tile in a beat, counting the middle of a glide, or pass through each other. She may follow onto a tile that's being left.
- While she's carried, she stays on the same side of the couple (its north, say) and faces as it does. Any dance key spends one beat, and the bar keeps counting.
- A figure is clear if she'd meet no wall, pillar, other dancer or gaze. That doesn't promise a way on from where she's set down: a hand may lead to a dead end, which is part of the puzzle.
- Two couples that change partners trade leads, whenever their figures end on the same beat.
- If she's set down on the open floor, her next beat has to take her off it or take a hand.
- If two leads could offer a hand, the one who is listed first does.
- The chaperone sees straight ahead from where each beat leaves her, as far as a wall, a pillar or a couple. Gliding through that line counts as being seen.
- The `!` marks show the gaze of the coming beat, except on a tile where someone is standing.
- A safe turn is marked on the tile that she would face, or on her own tile if she would face a wall.
- The programme explains •, ◇, ◎ and !.
- Under 80 by 24, the screen says what size it needs above as much of the game as fits, and the keys still work.
- Gliding over the goal, or being carried past it, delivers nothing.
- The game refuses to start if a room's entrance isn't parquet, if a dancer begins on it or the chaperone begins by looking at it, if a dancer would ever meet a wall, a pillar or another dancer, or if a change of partners doesn't name two of the room's couples.
- Every room is open from the start. Nothing is saved, so best crossings last until the program ends.
