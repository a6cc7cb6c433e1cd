# Reviews

## 2027-01-09, at bbd6315

**No bug found.**

### What I tried

All of it was on the built page, in Chromium. "Game C" is the one in the ticket on changing Steel's skill: seafloor 2 against the Hatchling, after D2 D6 D3 D5 C3 E4 B3 E3 C3 F2.

- Ten random whole games in two tabs, against the computer and a friend, with plans, rests, reloads, changes of skill, the look back and a try. Seafloors 1 and 9999 were among them. A separate model, which I wrote for this review, agreed on every seafloor, shell, score and plan, on Steel's figures, on each reply being within its skill's misjudgment, on the turning points' costs and on each move's explanation.
- 160 picks of a skill timed around Steel's reply with a second tab open, 40 of them on a slowed processor. None was lost.
- Held keys, double clicks, and the game's keys in dialogs, tooltips and the list of skills.
- Damaged, cut-short and illegal saves, odd seafloor numbers, full storage, a frozen tab, and a tab that's come back to by Back.
- Two older versions of the page beside this one, and 15 window sizes from 320 by 568 to 1920 by 1080.

### For the owner to decide

None of these breaks a rule as it was meant, but each could hurt a player. The likeliest is first.

1. **A new game replaces an unfinished one with no warning.** The dialog doesn't say that a game will be lost. In game C, Tab to New game and press Enter twice, and the game is gone for good. Retry in a finished try likewise drops the first game in one click, under a heading that says "Your first game is kept."
2. **A browser that crashes loses the latest moves.** I played six turns of game C in 15 seconds and killed Chromium. It reopened on turn 6, without them, and said nothing. Stet's guide says that this kind of storage can lose a minute of saves.
3. **A slow double tap on Cancel can make a move.** At 390 by 664, New game's Cancel lies over Go. In game C with D3 planned, two taps 0.45 seconds apart close the dialog and move to D3. Taps 0.4 seconds apart or less are safe. Elsewhere the page allows half a second.
4. **Putting an older version of the page back loses part of a try,** as README.md says. On its first move, the version at 87d48eb dropped the first game, and the one at c16cfcb dropped the first game's skill. An old tab that's merely still open is safe: it couldn't save the try, and said so.
5. **The turn labels round a shell are about 8 pixels** at 390 by 844 and at 768 by 1024. The ticket asked for 10 only at 1280 by 620.
6. **Two tabs that save within a few milliseconds can lose one change,** by Stet's guide. I couldn't make it happen.
