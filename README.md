# The Iron Shell Remembers

This is a strategy game in a web page. Two iron-clad snails, Brass and Steel, compete to spend the most turns beside a warm deep-sea vent. Every mineral that a snail grazes is built into its spiral shell, and later comes round as one of its moves. You play Brass, against the computer or a friend at the same screen.

## Starting it

The game is written in Stet, and needs Node 22.15 or later to build.

    stet run --watch    # serves it at http://127.0.0.1:8080
    stet test           # checks the code and runs its tests
    stet test --scripts # also checks the built site, in Chromium
    stet prove          # proves its claims
    stet release        # writes the site to site/dist

## Your first two turns

1. Press **New game**, choose the **Forager**, type 1 as the seafloor, and press **Start**.
2. Pick the glowing tile D2, and then D3. That plans two steps, and nothing has moved yet. Brass's panel says "You'd graze sulfur, and could crawl east on turns 7–9."
3. Press **Go to D2**. Steel replies by going to D6.
4. Press **Go to D3**. Steel replies by going to D5.

Both snails are now beside the vent, so the score is 1 to 1. It's turn 3, and the advice above the seafloor says "Brass, pick a glowing tile." **How to play** has the main rules and the keys.

## What's proved and what's only tested

The sections below give each rule once, and say how it's checked.

A rule that's **proved** holds for every position. Its claims are in site/src/rules, apart from a few in app.stet and current.stet. The proofs take Stet's libraries as given, trust the browser to keep a save, and say nothing of how long anything takes.

Everything else is **only tested**, and that includes the whole screen. No proof says that the page asks the right rule at the right time, saves its answer or shows it. For that, the tests play the page by pointer and by keys, and read back its words, figures and drawings. No test listens to the sound.

Two things are checked as the page runs. A save's tiles and seafloor number are checked as they're read. The indexes and sums that the compiler couldn't prove safe are checked as they're used, and one that failed would end that event or blank that view.

## The game

The seafloor has 36 tiles round the vent. Each has a mineral, which is a *crawl* or a *leap* in one of six headings. A shell is a spiral of segments, each holding one mineral, and its growing end is the *lip*. Six segments make a *whorl*. The segment that lies a whorl beneath the lip is *marked*, and so are its two neighbors.

These rules are proved:

- The snails take turns, 20 each, and Brass goes first.
- A snail's moves come exactly from its marked segments. A crawl leads one tile along its heading, and a leap leads two, over anything between. A snail can't land on the vent, on its rival or past the edge. A refused move changes nothing.
- A snail with no such move is *blocked*. It can always *rest*, which is to spend the turn where it is, and no other snail may.
- After a move or a rest, the snail grazes. The tile's mineral, its *meal*, joins the lip, and nothing else ever changes a shell. That tile regrows with its heading turned one step clockwise, and no other tile changes.
- A meal is marked on exactly the fifth, sixth and seventh turns after it's grazed.
- A snail starts with no score, and scores one for each *warm turn*, which is a turn that ends beside the vent. The higher score wins, and equal scores tie.

The names of the tiles and movements are only tested. So is the dealing of a seafloor and the first shells, in which the same number always gives the same start.

## Plans

A *plan* is a route of up to eight steps that you haven't taken yet. Pick a glowing tile to add a step, and press **Go** to take the first one. The shell grows along with the route, and **The turns ahead** shows what each turn will offer.

These rules are proved:

- A plan starts from the game as it is, and its steps move, graze and regrow as real turns do. The first steps that the snail to move can plan are exactly its moves.
- The rival is an obstacle only to a plan's first step, and only if it can't leave before then. So if the snail to move must rest, the waiting snail is offered exactly the moves that it will have after that rest.
- A route is kept up to its first step that can't be taken. A move that takes a step off the waiting snail's plan is always found to have *cut* it, and one that leaves the route whole never is.
- **Suggest** keeps the planned steps, and fills the plan with steps that can be taken. No other way to fill it has more warm turns, if the rival neither gets in the way nor grazes a tile on the route first.

These are only tested:

- Of equally warm routes, Suggest takes the one that leaves the best shell.
- If a plan has only one step, a second pick of its tile takes it. The advice says to pick a tile again only when that would make a move. If the step ends blocked, it also names **Blocked: rest here**, which plans the rest, as the key R does.
- The waiting snail's panel shows the same obstacle as its plan does, both in play and when you look back at a finished game.
- Every window reports a cut, even after a reload, until the player plans, moves or changes the computer's skill.
- A planned step onto the tile of a rival that must rest is dropped from view at once. It's reported as cut when the rival has rested, unless the player has planned anew by then.
- The tiles that a plan grazes show what will have regrown, and the page says so.

## The computer

The computer plays Steel at one of three *skills*, and a first visit meets the Hatchling.

| Skill | It judges the position after | It may misjudge a move by |
|-|-|-|
| Hatchling | its own move | 2.2 warm turns |
| Forager | your reply | 0.3 warm turns |
| Ancient | four turns each | nothing |

That table and these rules are proved:

- It values a mineral by when it will become playable. A shell's *worth* is that of the best path that its segments allow, as if the rival weren't there. A segment counts only on the turns when it's marked, from wherever the snail can be by then, and a warm turn loses a tenth for each turn of waiting.
- A move's *merit* is the lead in score and in the shells' worth, after best play for as far as that skill looks, plus the misjudgment. The shortcuts in its search change no merit, and in a finished game it counts itself ahead just when it has won.
- It weighs every legal move and no other, and makes one with the most merit at the game's present skill. So by that measure, its choice is never worse than another move by more than it may misjudge. It always comes to a decision, unless it runs out of stack or memory.
- A person can't move for it, and it moves for nobody but Steel.
- The figures for its last move, which go under Steel's shell, cover just the moves that it had, with the one that it made first. They're the same at every skill. Each is what that meal alone adds to the shell's worth, which is from 0 to 1.5 warm turns, and 0 if the meal would come round after the last turn.
- The skill can be changed only in an unfinished game against the computer. That makes no move, and leaves the position exactly as it was.

These are only tested:

- Each skill wins most of 20 games against the one below, and the first two really do misjudge.
- The skill's name in Steel's panel opens a list of all three. A pick takes effect without a question, and leaves the plan alone. If Steel is thinking, it starts again. The game's keys do nothing while the list is open.
- A game's opponent is the skill that was picked last. A finished game names that one throughout, **Retry this seafloor** uses it, and **New game** opens with it.

## Looking back

Once a game is finished, you can look back through its positions. A move's *cost* is how much worse the Ancient judges it than the move that it would have made there, in warm turns. A person's *turning points* are their costliest moves.

These rules are proved:

- A person has at most three turning points, each of which cost 0.5 or more. The costliest comes first, or the earlier on a tie, and such a move is left out only if three come before it. None is found for the computer, or in an unfinished game.
- A turning point's cost is right. Its better move was legal, is the Ancient's own choice, and isn't the move that was made.
- A segment is found to have *given* a move just when it was marked on that turn and led to that tile. Every move has one or more, and a rest has none. The segment that's named for a turn holds what was grazed on that turn.
- A meal is found to be *used* on just the turns whose moves it gave, and *too late* to come round just when it was grazed after turn 15. Any other meal was never used.

These are only tested:

- The page says what gave the move just made, and what came of its meal. At the end, that's the last move.
- Just before a turning point, it marks the tile taken and the better one, and gives each one's meal.
- A cost is a whole number of tenths, so one decimal shows it exactly.

## Trying again

In the look back, **Try again from here** begins a *try*, which is a second game that goes on from that position. It's played like any game, and the finished game is kept with it as its *first game*.

These rules are proved:

- A try is offered just where a person was to move in a finished game. It begins exactly as the game stood, with the same seafloor, opponent and moves so far.
- A try never changes its first game. Moving, changing the skill and replacing a finished try with another all keep the same first game, with its own opponent.
- Leaving a try drops it, and gives back the first game, finished.

These are only tested:

- A try begins with no plans, and when it's finished it shows the first game's score beside its own.
- **Back to the first game** leaves the try, and asks first if it's unfinished.

## Saving and starting afresh

There's one game at a time, apart from a try's first game, and it's kept in the browser. A tab is *stale* if it hasn't heard of a newer save.

These rules are proved:

- The position is always the one that the moves so far lead to, and play only ever adds one legal move at the end.
- A saved game opens as the same game. A save with an illegal move is refused, and so is a try whose first game is illegal or unfinished.
- Saving a move never loses a saved turn. A move is saved over a legal save just when it's the next move of that very game, so one that was chosen at an old skill is refused.
- A stale tab can't change the skill, begin a try or leave one, and its attempt changes nothing. A tab with the latest save can, wherever the rules above allow it.
- A new game never replaces an unfinished game's moves, or a try's first game, unless the player gave up that very game. The page gives one up only after a yes to a question. With nothing of that kind to lose, a new game needs no yes.
- Nothing saves a game but the rules for a move, a change of skill, beginning or leaving a try, and a new game.

These are only tested:

- The game and the plans are saved at every change, and every tab shows them. A stale tab that tries to change the game shows the saved one instead, and any question that it asks is about that one.
- A save that's damaged or refused gives a new game.
- The question that **Start** and **Retry** ask says what would be lost. A yes gives up the game on show, and in a try it drops both games.
- Enter and Escape both decline a question, and a double click doesn't agree to one. Declining keeps the game and the plans, and goes back to them. A question is withdrawn if another tab changes the game.

## Presses and the screen

These rules are only tested. The pauses are there so that a double click does only what was meant.

- A held key acts once.
- For half a second after a person's move or the game's last, no step can be taken, and **Retry** and **Play another** do nothing.
- For half a second after a try is begun or left, the game ignores the pointer.
- On a small screen the list of skills can cover Go. So for half a second after a pick there, the rest of the game ignores the pointer.
- A route's numbers are clear of each other and of the tiles' names. The page fits 1280 by 620, with the turn labels round its shells at 10 pixels or more.
- Under a light or a dark high-contrast theme, words and the chart take the theme's colors, while the seafloor, the shells and the minerals keep their own. A thick ring marks each planned segment, and the open turn, Steel's meal and the picked turning point stand out too. Those marks, and a contrast of 4.5 or more for every word, are measured in pictures of eleven screens at 1280 by 800.

## Limits

- Stet's pages are experimental, and this one has only been tried in Chromium.
- A browser that crashes can lose the last minute of play.
- If two tabs save within a few milliseconds, one change can be lost.
- If storage is full, the page says so and plays on without saving.
- If storage is forbidden, the notice covers Go on a phone until it's dismissed.
- A version of the page from before tries reads a try as a plain game, and drops the first game if it saves a move.
- A version from before the skill could be changed gives a try's first game the try's skill, if it saves.
- The half-second pause holds only in the window that made the move.
- A second tap about half a second after a dialog opens or closes acts on what's then under it, even "Drop both".
- Turning points wait for a worker's script that stalls.
- The letter keys don't work on a Russian layout.
- The turn labels round a shell are about 8 pixels on a phone or a tablet.

## The code

| In site/src | What it has |
|-|-|
| rules/ | The game, plans, the opponent, what may replace a save (saves), turning points (hindsight) and what gave each move (memory), as plain values with their claims |
| current.stet, routes.stet | The saved game, and each side's saved route |
| session.stet | The position on show, in play or in the look back |
| planning.stet, turns.stet | The plan on show, and taking a turn, by a person or by the computer |
| starting.stet, tries.stet, questions.stet | New games, tries, and what the page asks before it drops either |
| pauses.stet | What each half-second pause holds off |
| review.stet | A finished game's turning points, which a worker finds, and the move that's explained |
| keys.stet, sound.stet | The keyboard, and the notes that minerals ring |
| app.stet, views/ | The page, and its drawings and controls with their style sheets |
| games.tests, page.tests | The games and the helpers that the tests share |

A page test can't force colors, so test/high_contrast.mjs checks those in the built page, and drives the browser with test/chromium.mjs.

The page uses Stet's look, icons, dialog, menus, shortcuts and tooltips. It leaves out extra/undo, because a move can't be taken back, and toasts, because its notices belong in the line above the seafloor. It leaves out extra/data_table too, since the timeline and the turning points are rows of buttons, with nothing to sort or filter. Stet has no part for charts here, so the closing one is drawn by hand.
