# The Iron Shell Remembers

A strategy game in a web page. Two iron-clad snails compete for the warmth of a deep-sea vent. Every mineral that a snail grazes is built into its spiral shell, and comes round five turns later as a move. You play the computer, at one of three skills, or a friend at the same screen.

    stet run --watch    # serves it at http://127.0.0.1:8080
    stet test           # checks the code and runs its tests
    stet prove          # proves its claims
    stet release        # writes the site to site/dist

It's written in Stet, whose pages are experimental. It needs Node 22.15 or later to build, and has only been tried in Chromium.

## How to play

Pick a glowing tile to plan a step, and pick it again, or press **Go**, to take it. Or keep picking, to sketch up to eight turns. The shell grows along with the route, and **The turns ahead** shows what each turn will offer. **Suggest** finishes a plan with its warmest route. **How to play** has the rules and the keys.

The game is saved in the browser after every move, but a plan isn't. With several tabs open, each plays its own game, and the last to move is the one that's saved.

## The rules

- Each of the 36 tiles has a mineral, which is a *crawl* of one tile or a *leap* of two, in one of six headings.
- A whorl is six segments. The one that lies a whorl beneath the lip is *marked*, and so are its two neighbors. A snail moves by one of those three. It can't land on the vent, on its rival or past the edge, though a leap passes over anything.
- A snail with no such move rests.
- After a move or a rest it grazes, and the tile's mineral joins its lip. The tile regrows, with its heading turned one step clockwise.
- Each turn that ends beside the vent scores one. The higher score after 20 turns each wins, and equal scores tie.

The brief leaves two things open. It says that a blocked snail may always rest, and here *only* a blocked one may, since otherwise the first snail to reach the vent would never leave. And a rest grazes, since otherwise a blocked shell would never bring a new move round.

A plan treats the rival as an obstacle only until the rival next moves. After each reply, a plan is cut at the first step that can no longer be taken.

## The opponent

It judges a shell by the best path that its segments allow. A mineral counts only on the turns when it will be marked, from wherever the snail can be by then, and each turn of waiting takes off a tenth of a warm turn. The Hatchling judges the position after its own move, the Forager after your reply, and the Ancient after four turns each. The first two also misjudge a little, on purpose. The figures under Steel's shell are what each meal alone would add. Its choice also counts the tile, and your shell.

## What's proved

These hold for every position, in the rules under site/src/rules.

- **A shell only grows at its lip.** Each turn adds exactly the mineral that lay on the tile, after all the older segments, and leaves the rival's shell alone.
- **Moves come exactly from the marked segments.** A move is accepted just when a marked segment leads to that free tile, or it's a rest by a blocked snail, and the game isn't over. A refused move changes nothing. Where each mineral leads is only tested.
- **A blocked snail can always rest,** so there's a move in every game that isn't over.
- A meal is marked on exactly the fifth, sixth and seventh turns after it's grazed.
- The snails never share a tile, and they take turns, 20 each. Grazing regrows that tile, and changes no other.
- A snail scores just when its turn ends next to the vent, and the winner is the one with the higher score.
- The first step that the mover can plan is exactly a move that it can make, and each planned step grows the planned shell by that tile's mineral.
- The opponent weighs every legal move, and no other. On its scale a sooner warm turn is worth more than a later one, and a new meal that would come round after the last turn adds nothing to a shell. How it adds up a path is only tested.

## What's only tested

- The rest of the opponent's judgment: its values against sums done by hand, its search against one with no pruning, and that each skill wins most of 20 games against the one below.
- That no route is warmer than the suggested one, against trying them all in five positions.
- How a seafloor is dealt, and that a damaged or illegal save gives a new game.
- Everything that the page shows and does. Page tests play it by pointer and by keys, and read back the scores, the shells, the timeline, the opponent's figures and the result. No test listens to the sound.

## The code

| In site/src | What it has |
|-|-|
| rules/ | The game, plans and the opponent, as plain values with their claims |
| session.stet | The game in progress, the players' plans and saving |
| keys.stet, sound.stet | The keyboard, and the notes that minerals ring |
| views/ | The drawings and controls, each with its style sheet |

The page uses Stet's look, icons, dialog, shortcuts and tooltips. It leaves out extra/undo, because a move can't be taken back, and toasts, because its notices belong in the line above the seafloor. It leaves out extra/data_table too, since the timeline is a row of buttons, with nothing to sort or filter.
