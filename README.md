# The Iron Shell Remembers

A strategy game in a web page. Two iron-clad snails compete for the warmth of a deep-sea vent. Every mineral that a snail grazes is built into its spiral shell, and comes round five turns later as a move. You play the computer, at one of three skills, or a friend at the same screen.

    stet run --watch    # serves it at http://127.0.0.1:8080
    stet test           # checks the code and runs its tests
    stet test --scripts # also checks the built site, in Chromium
    stet prove          # proves its claims
    stet release        # writes the site to site/dist

It's written in Stet, whose pages are experimental. It needs Node 22.15 or later to build, and has only been tried in Chromium.

## How to play

Pick a glowing tile to plan a step, and pick it again, or press **Go**, to take it. Or keep picking, to sketch up to eight turns. The shell grows along with the route, and **The turns ahead** shows what each turn will offer. **Suggest** finishes a plan with its warmest route. **How to play** has the rules and the keys.

A second pick takes a plan's only step even if the snail would be blocked after it. The advice then says so, and names **Blocked: rest here**, which plans the rest, as R does.

The game and the plans are saved in the browser at every change. Every tab shows that one game, so a move or a new game in one is made in them all. There's one game at a time, apart from a try's first game.

**Start** and **Retry** ask first if they'd drop a try's first game, or an unfinished game in which a move has been made, and the question says which. Otherwise they don't ask. Declining, which Enter and Escape both do, keeps the game and the plans, and goes back to them. The question is withdrawn if another tab changes the game. A tab that hasn't heard of a newer save goes by the saved game, and not the one that it was showing.

Under a light or a dark high-contrast theme, words and the chart take the theme's colors, and a thick ring marks each planned segment. The seafloor, the shells and the minerals keep their own colors.

## The rules

- Each of the 36 tiles has a mineral, which is a *crawl* of one tile or a *leap* of two, in one of six headings.
- A whorl is six segments. The one that lies a whorl beneath the lip is *marked*, and so are its two neighbors. A snail moves by one of those three. It can't land on the vent, on its rival or past the edge, though a leap passes over anything.
- A snail with no such move rests, and no other snail may.
- After a move or a rest it grazes, and the tile's mineral joins its lip. The tile regrows, with its heading turned one step clockwise.
- Each turn that ends beside the vent scores one. The higher score after 20 turns each wins, and equal scores tie.

A plan treats the rival as an obstacle only to its first step, and only if the rival can't leave before then. So when the snail to move must rest, its tile is barred to the other's next move, in that snail's panel and plan and in the look back, and when it can leave, its tile is open.

After each reply, a plan is cut at the first step that can no longer be taken. Every window then says so, even after a reload, until the player plans, moves or picks a skill. A step onto the tile of a rival that must rest is dropped from view at once, and reported when the rival has rested, unless the player has planned anew by then. While there's a plan, the tiles that it grazes show what will have regrown, and the page says so.

## Learning from a finished game

**Turning points.** A move's *cost* is how much worse the Ancient judges it than the move that it would have made there, in warm turns. A finished game lists each person's costliest moves that cost 0.5 or more: three at most, costliest first, and the earlier first on a tie. The computer's moves aren't listed. Whenever the look back is just before a turning point, it marks the tile taken and the better one, and gives each one's meal.

**What the shell remembered.** The look back explains the move just made, and at the end that's the last move. A segment gave a move if it was marked on that turn and led to that tile, so several may have, and none gives a rest. The move's own meal was used on the turns whose moves it gave. If there are none, it was never used, or else it was grazed after turn 15 and was too late to come round.

**A try.** Wherever a person is to move in the look back, **Try again from here** begins a try, with the same seafloor, opponent and moves so far, and no plans. It's played, saved and shared among tabs like any game, and the *first game* is kept with it.

- A finished try shows the first game's score beside its own. A try that's begun from it replaces it, and keeps the same first game.
- **Back to the first game** drops the try, and asks first if it's unfinished. The question is withdrawn if another tab changes the game meanwhile.
- A new game or Retry drops both, once the player has agreed.
- A tab that hasn't heard of a newer save can't begin or leave a try. It shows the saved game instead.
- A version of the page from before tries reads a try as a plain game, and drops the first game if it saves a move.

## The opponent

It judges a shell by the best path that its segments allow, as if the rival weren't there. A mineral counts only on the turns when it will be marked, from wherever the snail can be by then, and each turn of waiting takes off a tenth of a warm turn. The Hatchling judges the position after its own move, the Forager after your reply, and the Ancient after four turns each. The first two also misjudge each move on purpose, the Hatchling by up to 2.2 warm turns and the Forager by up to 0.3. A first visit meets the Hatchling. The figures under Steel's shell are what each meal alone would add. Its choice also counts the tile, and your shell.

**Changing its skill.** In an unfinished game against the computer, the skill's name in Steel's panel opens a list of all three. A pick is saved at once, without asking, and every tab shows it. It makes no move, and leaves the position, the scores and the plan alone.

- Each of Steel's moves is the choice of the skill that's on show when it moves. If it's thinking when the skill changes, it starts its pause again.
- A game's opponent is the skill that was picked last. That's the one that the ending and the whole look back name, that Retry and a try use, and that New game opens with.
- The figures for a move that Steel has already made keep their values, and the meal that it took comes first.
- A pick in a try is for that try. The first game keeps its own opponent, since a try never changes it.
- A tab that hasn't heard of a newer save can't change the skill. It shows the saved game instead.
- The game's keys do nothing while the list is open. On a small screen the list can cover Go, so for half a second after a pick, the rest of the game ignores the pointer.
- A version of the page from before this choice gives a try's first game the try's skill, if it saves.

## What's proved

These hold for every position. The claims are in site/src/rules, apart from a few in app.stet and current.stet. They share three limits:

- **They're about the rules, and not the screen.** That the page asks the right rule at the right time, saves its answer and shows it, is only tested.
- **They trust the browser to keep a save.** A browser that crashes can lose the last minute of play. If two tabs save within a few milliseconds, one change can be lost. If storage is full, the page says so and plays on without saving.
- They take Stet's own libraries as given, and say nothing of how long anything takes.

**The game**

- **A shell only grows at its lip.** Each turn adds exactly the mineral that lay on the tile, after all the older segments, and leaves the rival's shell alone.
- **Moves come exactly from the marked segments.** A move is accepted just when a marked segment leads to that free tile, or it's a rest by a blocked snail, and the game isn't over. A crawl leads one tile along its heading and a leap two, unless that's the vent or past the edge. A refused move changes nothing.
- **A blocked snail can always rest,** so there's a move in every game that isn't over.
- A meal is marked on exactly the fifth, sixth and seventh turns after it's grazed.
- The snails never share a tile, and they take turns, 20 each. Grazing regrows that tile, turned one step clockwise, and changes no other.
- A snail starts with no score, and scores just when its turn ends next to the vent. The winner is the one with the higher score.

**The game in progress**

- The position is always the one that the moves so far lead to, and each of those is legal. Play only ever adds one legal move at the end.
- Against the computer, a person can't move for Steel, and the computer moves for nobody else. Its move is the first choice of the game's present skill.
- A saved game opens as the same game. A save with an illegal move is refused, and so is a try whose first game is illegal or unfinished.
- **Saving a move never loses a saved turn.** A move is saved over a legal save just when it's the next move of that very game. The only other things that save a game are changing the skill, beginning or leaving a try, and starting afresh.
- **A new game never replaces an unfinished game's moves, or a try's first game, unless the player gave up that very game.** The page gives one up only after a yes to a question. With nothing of that kind to lose, a new game needs no yes.

**Changing the skill**

- **It never makes a move.** What it saves opens in exactly the same position, with the same moves, against the skill that was picked. A pick is accepted just when the game is unfinished and against the computer, and the tab has the latest save. Otherwise it changes nothing.
- **Steel moves at the skill that the game has then.** Once another skill has been saved, a move that was chosen at the old one is refused.
- The figures for Steel's last move cover just the moves that it had, and are the same at every skill. The move that it made comes first.

**A try**

- **It begins exactly as the game stood,** with the same seafloor, opponent and moves so far. It's offered just where a person was to move in a finished game. Its shells only grow at the lip, as in any game.
- **It never changes the first game.** Beginning a try, beginning another from it, changing the skill and saving a move all keep the same first game, with its own opponent, and leaving gives that game back, finished.
- Beginning or leaving is accepted only if the tab has the latest save, and otherwise changes nothing. Beginning never writes over an unfinished game.

**Looking back**

- **A turning point's better move was legal, and its cost is right.** It's the Ancient's own choice, it isn't the move that was made, and the cost is how much worse the Ancient judges the move that was made.
- **No costlier move by that person is left out.** They're in the order that's given above, and a move that cost 0.5 or more is missing only if three come before it. None is found for the computer, or in an unfinished game.
- **A segment is found to give a move just when it was marked on that turn and led to that tile.** Every move has one, and a rest has none. The segment that's named for a turn holds what was grazed on that turn.
- A meal is found to be used on just the turns whose moves it gave, and too late just when it was grazed after turn 15.

**The opponent**

- **It values a mineral by when it will become playable.** A shell's worth is that of its best path, as if the rival weren't there. A segment is of use only on its three turns, and a warm turn loses a tenth for each turn of waiting.
- **That worth is part of what picks its move, at every skill.** A move's *merit* is the lead in score and in the shells' worth, after best play for as far as that skill looks, plus the misjudgment. It weighs every legal move and no other, and picks one with the most merit. The shortcuts in its search change no merit.
- So by that measure, its choice is never worse than another move by more than it may misjudge, and the Ancient's is never worse at all. In a finished game, it counts itself ahead just when it has won.
- The figure that it gives for a meal is what that meal adds to the shell's worth. That's from 0 to 1.5 warm turns, and 0 if the meal would come round after the last turn.
- It always comes to a decision, unless it runs out of stack or memory.

**Plans**

- A plan starts from the game as it is, and its steps move, graze and regrow by the rules above. The rival is an obstacle only to a first step, and the steps that the mover can plan first are exactly its moves.
- **The waiting snail is never offered a next move onto the tile of a rival that can't leave it.** If the mover must rest, the other's first steps are exactly the moves that it will then have. If the mover can leave, it's no obstacle.
- A route is kept up to its first step that can't be taken. A move that takes a step off the waiting snail's plan is always found to have cut it, and one that leaves the route whole never is.
- Suggest keeps the steps that were planned, and fills the plan with steps that it allows. No other way to fill it has more steps that would score, if the rival neither gets in the way nor grazes a tile on the route first.

## What's only tested

- That each skill wins most of 20 games against the one below, and that the first two really do misjudge.
- Which of several equally warm routes Suggest takes, against trying them all in five positions.
- How a seafloor and the first shells are dealt, and that a number keeps giving the same start.
- The names of the tiles and the movements.
- That the page saves every move and plan, that every tab follows it, and that a damaged or illegal save gives a new game.
- That the page hands the rules the rival, the seafloor and the tile that were picked, asks the computer for its reply, and cuts a plan after each move. That every window reports a cut, whichever one made the move, and none does if nothing was cut.
- That the advice says to pick a tile again just when that would make a move, in plans that lead up to a rest or through one.
- That Steel's panel names the skill that it plays at, and that changing the skill leaves the plan alone.
- That a cost is a whole number of tenths, so that one decimal shows it exactly.
- That a try starts with no plans, that leaving an unfinished one asks first, and that a new game or Retry drops both games.
- That the question before a new game says what would be lost, that a yes gives up the game that's on show, and that another tab's change withdraws the question. A third Enter or a double click doesn't agree to it.
- That a route's numbers are clear of each other and of the tiles' names, and that the page fits 1280 by 620, with the turn labels round its shells at 10 pixels or more.
- That under Chromium's light and dark high-contrast themes, at 1280 by 800, every word on eleven screens has a contrast of 4.5 or more, and the planned segment, the open turn, Steel's meal and the picked turning point each stand out. test/high_contrast.mjs measures that in pictures of the built page.
- That a held key acts once, and that for half a second after a person's move or the game's last, Go, Retry and Play another do nothing. For as long after a try is begun or left, the game ignores the pointer.
- Everything that the page shows. Page tests play it by pointer and by keys, and read back the scores, the shells, the timeline, the opponent's figures, the result, the chart, the turning points and each move's explanation. They read each gem's movement off its drawing, on the tiles and in the shells. No test listens to the sound.

## What's checked as it runs

- A saved game's tiles and seafloor number, and a saved plan's tiles, as they're read.
- The indexes and sums that the compiler couldn't prove safe, mostly in the views and in dealing. One that failed would end that event, or blank that view.

## Limits

- The half-second pause holds only in the window that made the move.
- A second tap about half a second after a dialog opens or closes acts on what's then under it, even "Drop both".
- Turning points wait for a worker's script that stalls.
- The letter keys don't work on a Russian layout.
- If storage is forbidden, the notice covers Go on a phone until it's dismissed.
- The turn labels round a shell are about 8 pixels on a phone or a tablet.

## The code

| In site/src | What it has |
|-|-|
| rules/ | The game, plans, the opponent, turning points (hindsight) and what gave each move (memory), as plain values with their claims |
| current.stet | The game in progress, and saving |
| routes.stet | Each side's planned route, and saving it |
| session.stet | Planning, the computer's pause and skill, looking back and tries |
| review.stet | A finished game's turning points, which a worker finds, and the move that's explained |
| keys.stet, sound.stet | The keyboard, and the notes that minerals ring |
| views/ | The drawings and controls, each with its style sheet |

A page test can't force colors, so test/ has a script for that, and chromium.mjs, which it drives the browser with.

The page uses Stet's look, icons, dialog, menus, shortcuts and tooltips. It leaves out extra/undo, because a move can't be taken back, and toasts, because its notices belong in the line above the seafloor. It leaves out extra/data_table too, since the timeline and the turning points are rows of buttons, with nothing to sort or filter. Stet has no part for charts here, so the closing one is drawn by hand.
