# Reviews

## 2027-01-09, at bbd6315

**No bug found.**

### What I tried

All of it was on the built page, in Chromium. "Game C" is the one in the ticket on changing Steel's skill: seafloor 2 against the Hatchling, after D2 D6 D3 D5 C3 E4 B3 E3 C3 F2.

- Ten random whole games in two tabs, against the computer and a friend, with plans, rests, reloads, changes of skill, the look back and a try. Seafloors 1 and 9999 were among them. A separate model, which I wrote for this review, agreed on every seafloor, shell, score and plan, on Steel's figures, on each reply being within its skill's misjudgment, on the turning points' costs and on each move's explanation.
- 160 picks of a skill timed around Steel's reply with a second tab open, 40 of them on a slowed processor. None was lost.
- Held keys, double clicks, and the game's keys in dialogs, tooltips and the list of skills.
- Damaged, cut-short and illegal saves, odd seafloor numbers, full storage, a frozen tab, and a tab that's come back to by Back.
- Two older versions of the page beside this one, and 15 window sizes from 320 by 568 to 1920 by 1080.

### For the owner to decide

None of these breaks a rule as it was meant, but each could hurt a player. The likeliest is first.

1. **A new game replaces an unfinished one with no warning.** The dialog doesn't say that a game will be lost. In game C, Tab to New game and press Enter twice, and the game is gone for good. Retry in a finished try likewise drops the first game in one click, under a heading that says "Your first game is kept."
2. **A browser that crashes loses the latest moves.** I played six turns of game C in 15 seconds and killed Chromium. It reopened on turn 6, without them, and said nothing. Stet's guide says that this kind of storage can lose a minute of saves.
3. **A slow double tap on Cancel can make a move.** At 390 by 664, New game's Cancel lies over Go. In game C with D3 planned, two taps 0.45 seconds apart close the dialog and move to D3. Taps 0.4 seconds apart or less are safe. Elsewhere the page allows half a second.
4. **Putting an older version of the page back loses part of a try,** as README.md says. On its first move, the version at 87d48eb dropped the first game, and the one at c16cfcb dropped the first game's skill. An old tab that's merely still open is safe: it couldn't save the try, and said so.
5. **The turn labels round a shell are about 8 pixels** at 390 by 844 and at 768 by 1024. The ticket asked for 10 only at 1280 by 620.
6. **Two tabs that save within a few milliseconds can lose one change,** by Stet's guide. I couldn't make it happen.

## 2027-01-09, a second review, at 28adfde

**One small bug, in what's shown under a light high-contrast theme.** I found none in the rules, the opponent or saving.

### The bug

**With a light high-contrast theme, the timeline rings the wrong segments, and a picked turning point can't be read.** I used Chromium's emulation of `forced-colors: active` with `prefers-color-scheme: light`, at 1280 by 800.

- In game C, plan D3 C3 D3. Under Turn 6, the ring should be on the crawl south-west, which leads to D3, as it is without the theme. Instead the crawl east and the leap north-west have black rings, and the planned segment has none that can be seen. Turns 7 and 8 are reversed in the same way. The route and the tiles' names under the segments are right.
- In game A, pick the turning point. It should still say "Turn 7 cost 2.5", since that's the only place that gives the cost. Those words turn white on cream, and can't be read.

A dark high-contrast theme rings every segment, but the planned one is still told apart by its fill. Games A and B are those of the ticket on learning from a finished game, at 1246719. A is on seafloor 1 against the Forager, and B on seafloor 13 between two people.

### What I tried

All of it was on the built page, in headless Chromium, and touch was emulated. I read all of the rules, and didn't repeat the first review's check against a model.

- A browser that forbids storage, through a whole game, the look back and a try. The worker's script missing, replaced by a page, stalled and offline.
- High contrast, a light theme, a large default font, a phone on its side, and windows as small as 320 by 200.
- French, Dvorak and Russian keys, the number pad, Caps Lock and modifiers, and the keys after the focused button is disabled or gone.
- About 580 hurried turns against the Ancient with a second tab, hidden or on show, and with either tab or both slowed. No save went back to fewer moves.
- 1,800 plans on 600 seafloors, for numbers that cover each other or a name. None did, and Suggest always took under 0.1 seconds.
- That a click reaches its tile through the snails, arrows and numbers. Whether a dialog opens with Start or Drop the try under the pointer, at ten sizes. Which notes ring, muted and not. The slider after a reload and after Back.

### For the owner to decide

The first review's list still stands. These are new, with the likeliest first.

1. **Picking a tile to plan a rest can make a move instead.** In game B before Brass's turn 11, pick A1. The page says "You'd be blocked there. Plan a rest, or take the first step." Pick A1 again, and Brass moves, for good. A turn earlier, with A2 A1 planned, the same pick only plans the rest. README.md does say that a second pick takes a step.
2. **With two windows open, a plan can be cut without a word.** In game A before Brass's turn 7, plan E4 D5 and press Go. Steel takes D5, and only one window says that the plan was cut. With the player's window slowed fourfold, it didn't say so in 6 of 14 runs. At full speed, or with the other tab hidden, it always did.
3. **The half-second pause holds in one window only.** When game A ended, Retry in a second window erased it about 0.15 seconds later. README.md gives the pause without that limit.
4. **A slow double tap on Play another can start a game.** At 390 by 844, the page can be scrolled so that the dialog's Start opens over that button. Two taps 0.45 seconds apart then replace the finished game with a random seafloor. Taps 0.3 seconds apart are safe.
5. **If the worker's script stalls as it loads, no turning points are listed.** The page still said "The Ancient is looking over the game…" when I stopped, after 30 seconds. If the script simply fails to load, they're listed at once.
6. **With a Russian layout, S doesn't suggest.** It was the only letter that I tried there.
7. **If storage is forbidden, the notice covers Go on a phone,** with Back, Clear and Suggest, until it's dismissed.
