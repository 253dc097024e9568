# Reviews

## 2027-01-06, at 9c55b18
One minor bug, in reading keys. None was found in the rules, the bests, the hints or the screen.

### What I tried
All of it was in the built program, on a terminal.
- All seven rooms and 999 encores, each with one beat asked for at random, a random detour, and then the hints to delivery. Bests, 251 refusals, 726 dead ends, offers, marks, leads, verdicts and the count of encores agreed with a separate model written for this review. Some 39,000 screens fitted 80 by 24, and no key took over 0.1 s.
- The ticket's cases, with case 4 only as far as its hints. Choosing a beat twice, after a refusal, after a delivery and after taking a whole delivery back. A quicker crossing from beat 2 after a recorded one.
- Odd values of `--encore`, sizes from 0 by 0 to 500 by 200, a paste (which is ignored), 20,000 random bytes, and Esc with other keys at several speeds.

### Bugs
1. **Minor: some keys are lost straight after Esc, or with Alt.** NOTES.md says that keys do the same however quickly they're typed, and that Alt with a key counts as Esc and that key. Each of these starts on the floor of room 1.
   - Press Alt+`[` or Alt+Shift+`O` (bytes `1b 5b` or `1b 4f`). The programme should open, as it does for Alt+`x`. It doesn't, and a `3` typed 0.3 s later doesn't begin room 3.
   - Press Alt+`]` or Alt+Shift+`P`, and `3` within 40 ms (`1b 5d 33` or `1b 50 33`). Room 3 should begin, as it does if the `3` comes after 60 ms. Instead room 1 stays, and the keys that follow are lost too: `q` pressed 25 times, four times a second, didn't quit. With a pause of 1.5 s after the `3`, later keys work.

### For the owner to decide
These look deliberate, but could hurt a player.
- **One stray key loses work.** `q` is next to `w` and `a`, and quits at once. Nothing is saved, so the evening's bests and encores delivered go with it. `r`, or a digit in the programme, drops the crossing, and `u` doesn't bring it back.
- **Keys 1 to 7 are offered even where no other beat works.** Encore 28 invites a choice and refuses all of 2 to 7, which a player finds out only by trying each. See the open question in NOTES.md.
- **Another beat can make a very long crossing.** Encore 363 from beat 6 takes 394 beats at best.
- **Dead ends aren't announced.** A move marked safe, or an offered hand, may leave no way across. The game says so only on `h`, or once there's no move left. About seven in ten of my random detours ended in one.
