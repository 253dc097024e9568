# Notes

## Rules that must always hold
1. Every ballroom that I'm offered can be crossed from the beat on which the band comes in, in the beats that the heading shows as best, and in no fewer.
2. A dancer offers me a hand only when the next whole figure is clear. That's one round from the beat that I'm on, which may be any beat.
3. Once I take a hand, I'm carried until that figure ends, and nothing trips me on the way.
4. Each figure is back in its starting pose after exactly its stated number of beats, and no sooner.
5. Each dance key spends one beat, and on my own I only ever make the step that the beat demands.
6. I never stand in a wall, a pillar or another dancer.
7. The same number always gives me the same encore, on any run, whatever I played before. From beat 1, it's of the kind that its number calls for.
8. The band's beat changes only the step that's demanded of me, and never what the dancers do.
9. I can see every mark on the floor, with 256 colours, 16 or none.
10. `q` alone never loses a best or a crossing that's under way.
11. A paste never spends a beat, begins a room or quits.

## Other rules
These are the rules that neither SPEC.md nor README.md gives. "She" is the guest, whom the player moves.

### Dancing
- She can't sit out a beat, but she can take a hand on any kind of beat. Space breaks step when no hand is offered.
- Gliding over the goal, or being carried past it, delivers nothing.
- Two dancers collide if they need the same tile in a beat, counting the middle of a glide, or pass through each other. She may follow onto a tile that's being left.
- While she's carried, she stays on the same side of the couple (its north, say) and faces as it does. The bar keeps counting.
- A hand may lead to a dead end, which is part of the puzzle. If it sets her down on the open floor, her next beat has to take her off it or take a hand.
- Two couples that change partners trade leads.
- The chaperone sees straight ahead from where each beat leaves her, as far as a wall, a pillar or a couple. Gliding through that line counts as being seen.

### The band's first beat
- The choice is open, and the screen says so, while no beat has been danced and she hasn't broken step. Taking everything back opens it again.
- The bar keeps its order and its numbers. Beats danced, figures and changes of partners are all counted from the start of the crossing.
- The verdict follows the chosen beat, but the programme's "at best" is always from beat 1.
- Choosing a beat spends none, and clears a hint. A refusal is shown where a hint would be, and lasts as long.

### Encores
- No two are alike, and none is one of the seven shifted or mirrored. Floors, entrances, goals, bars and figures all vary.
- A bar has at least one glide, step and turn. There are two or three couples, with figures of 4 to 10 beats, not all of one length. No dancer ever stands on the goal.
- Nobody in a room shares a name, and no two couples can show the same initials, even after a change of partners.
- 1, 4, 7 and so on have no open floor, chaperone or change of partners. In 3, 6, 9 and so on, only one of the two leads who change partners offers a hand, and they change before the best crossing from beat 1 ends.
- None is composed until it's asked for.
- The programme counts the different encores delivered this evening. It shows the last one begun, with the player's best for it, even after one of the seven rooms has been begun since.
- `--encore` with anything but a whole number from 1 to 999 gets a message on standard error and status 2, and leaves the screen alone.

### Entering an encore's number
- A fourth digit does nothing, and leading zeros count as digits. `q` does as it does elsewhere, and keys that have no use here do nothing.
- Zero is refused and asked for afresh, and the refusal stays until Enter or Esc.
- A paste of digits is as if they were typed, and spaces and line breaks around them are ignored. Any other paste, even an empty one or one with a tab, types nothing, and the screen says that only a number can be pasted. That stays until a digit is typed or pasted, even a fourth, or until Backspace, Enter or Esc. Everywhere else, including the question about quitting, a paste does nothing.

### Quitting
- `q` asks about a crossing that's under way even from the programme. A misstep on the first beat, or a delivery from another beat than 1, is nothing to lose.
- The question takes the place of the list of keys, and says that nothing is saved. `y` quits with status 0. Any other key, even `q` or `Y`, only puts the question away.
- But Alt+`[`, Alt+Shift+`O`, Ctrl-Z and Ctrl-L leave the question showing, and so does a key that the game can't read, such as the middle of the keypad.
- Ctrl-C ends the game with status 130.

### Keys
- Keys that aren't dance keys spend no beat, so hints and taking back are free. Capital letters do nothing, and nor do arrows with Shift or Ctrl.
- Keys do the same however quickly they're typed, except that those within 50 ms of Alt+`[` or Alt+Shift+`O` may be taken as the rest of an arrow key or the like.

### The screen
- The `!` marks show the gaze of the coming beat, except on a tile where someone is standing.
- A safe turn is marked on the tile that she would face, unless that's a wall.
- The programme explains •, ◇, ◎ and !.
- Each couple and its track have a colour of their own, unlike the chaperone's and that of `!`.
- With 16 colours, the couples are cyan, magenta and yellow. Tracks, `!` and the marks for her choices are on black, whatever their tile.
- Under 80 by 24, the size that's needed is shown above as much of the game as fits, and the keys still work.
