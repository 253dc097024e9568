# Reviews

## 2027-01-06, at 9c55b18
One minor bug, in reading keys. None was found in the rules, the bests, the hints or the screen.

### What I tried
All of it was in the built program, on a terminal.
- All seven rooms and 999 encores, each with one beat asked for at random, a random detour, and then the hints to delivery. Bests, 251 refusals, 726 dead ends, offers, marks, leads, verdicts and the count of encores agreed with a separate model written for this review. Some 39,000 screens fitted 80 by 24, and no key took over 0.1 s.
- The ticket's cases, with case 4 only as far as its hints. Choosing a beat twice, after a refusal, after a delivery and after taking a whole delivery back. A quicker crossing from beat 2 after a recorded one.
- Odd values of `--encore`, sizes from 0 by 0 to 500 by 200, a paste (which is ignored), 20,000 random bytes, and Esc with other keys at several speeds.

### Bugs
1. **Minor: some keys are lost straight after Esc, or with Alt.** NOTES.md says that keys do the same however quickly they're typed, and that Alt with a key counts as Esc and that key. Each of these starts on the floor of room 1.
   - Press Alt+`[` or Alt+Shift+`O` (bytes `1b 5b` or `1b 4f`). The programme should open, as it does for Alt+`x`. It doesn't, and a `3` typed 0.3 s later doesn't begin room 3.
   - Press Alt+`]` or Alt+Shift+`P`, and `3` within 40 ms (`1b 5d 33` or `1b 50 33`). Room 3 should begin, as it does if the `3` comes after 60 ms. Instead room 1 stays, and the keys that follow are lost too: `q` pressed 25 times, four times a second, didn't quit. With a pause of 1.5 s after the `3`, later keys work.

### For the owner to decide
These look deliberate, but could hurt a player.
- **One stray key loses work.** `q` is next to `w` and `a`, and quits at once. Nothing is saved, so the evening's bests and encores delivered go with it. `r`, or a digit in the programme, drops the crossing, and `u` doesn't bring it back.
- **Keys 1 to 7 are offered even where no other beat works.** Encore 28 invites a choice and refuses all of 2 to 7, which a player finds out only by trying each. See the open question in NOTES.md.
- **Another beat can make a very long crossing.** Encore 363 from beat 6 takes 394 beats at best.
- **Dead ends aren't announced.** A move marked safe, or an offered hand, may leave no way across. The game says so only on `h`, or once there's no move left. About seven in ten of my random detours ended in one.

## 2027-01-06, second review, at d958a1f
One minor bug, in the colours. None was found in the rules. The code is as it was for the review above, so its bug is still open.

### What I tried
All of it was in the built program, on a terminal, where the review above hadn't looked.
- **Terminals.** A dozen values of `TERM`, `NO_COLOR`, `LANG=C`, pipes and closed streams, signals, a hangup, and Ctrl-Z with `bg`, a resize and `fg`. Other terminals' arrow, function and keypad keys, arrows that arrive in pieces, and what's shown under 80 by 24.
- **All seven beats of all 1,006 rooms.** Each best, and all 1,821 refusals, agreed with a new model that knew the rooms only from the screen. So did the rules for each kind of encore, and no two floors were alike, even mirrored.
- **Every position that can be reached in the seven rooms from beat 1** (81,954), by dancing and taking back, and some 60,000 in encores 288, 363 and 909, up to 19,000 beats into a crossing. Her pose, offers and ◎ agreed with the model, as did a hint at every 300th position. No text was cut off, and none of those hints took over 0.1 s.
- **A whole evening.** All 999 encores delivered in one run, going on by Enter. The programme then counted 999, and Enter alone began encore 1.

### Bugs
1. **Minor: the ♥ is invisible on a 16-colour terminal.** Run `env -u COLORTERM TERM=xterm tmp/main` and press `1`.
   - The goal should show a ♥, since the room's advice and README.md both say "Stop on the ♥", and nothing else says where to go. README.md asks only for UTF-8 and 80 by 24.
   - Instead it's a blank magenta tile. The hearts are drawn in bright magenta on bright magenta (`ESC[0;95;105m ♥♥ `, which tmux's `capture-pane -e` confirms), so the player has to guess that this is the goal.
   - It's the same with `TERM` set to `linux`, `screen`, `tmux`, `putty` or `rxvt`, and to `screen-256color` outside tmux. The ♥ shows with `xterm-256color`, `tmux-256color`, `COLORTERM=truecolor` or `NO_COLOR=1`.

### For the owner to decide
- **With 16 colours, the third couple has the chaperone's colour.** In room 7, Leo & Dora and the chaperone are the same red, so the couple's track could be taken for hers. Their faces still tell them apart.
- **An Enter typed before the game has started is lost,** though letters and digits are kept. So `e12` and Enter, typed ahead, leave it asking for the number. It starts in 10 ms, so this matters only behind a slow command, such as `stet build && tmp/main`. Ctrl-J isn't taken as Enter either.
