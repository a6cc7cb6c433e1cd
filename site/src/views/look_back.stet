// The way through a finished game, and what the page has to say about each move.
import icons { Icon }

import ../review { Recollection }
import ../rules/game { move_count }
import ../rules/memory { Fate }
import ../rules/shell
import ../session
import ../tries
import ./spiral { Spiral }

// The buttons stay focusable at either end, so that the keyboard doesn't lose its place.
pub view Scrubber() {
  <div class="scrubber">
    <button
      class="icon"
      aria-label="Previous move"
      aria-disabled={session.moves_shown == 0}
      on.click={session.look_back_to(session.moves_shown - 1)}
    >
      <Icon name={icons.chevron_left}/>
    </button>
    <label>
      <span>"Drag to look back"</span>
      <input
        type="range"
        min="0"
        max={move_count}
        value={session.moves_shown}
        on.input={session.look_back_to(value)}
      />
    </label>
    <button
      class="icon"
      aria-label="Next move"
      aria-disabled={session.moves_shown == move_count}
      on.click={session.look_back_to(session.moves_shown + 1)}
    >
      <Icon name={icons.chevron_right}/>
    </button>
  </div>
}

pub view Commentary() {
  <div class="commentary">
    <div class="invitation">
      if tries.is_offered {
        <button class="primary" on.click={tries.begin()}>"Try again from here"</button>
      } else {
        <p class="muted">"To try again, look back to a turn of yours."</p>
      }
    </div>
    <div class="words" aria-live="polite">
      if review.last_move is some(move) {
        <p class="origin {move.side.name}"><b>{deed(move)}</b>" {origin(move.sources)}"</p>
        <p class="fate">"It grazed a {move.meal.movement()}, which was {describe(move.fate)}."</p>
      } else {
        <p>"Neither snail has moved yet."</p>
      }
    </div>
    // On a small screen the shells are out of sight from here, so the mover's is drawn again.
    if review.last_move is some(move) {
      grown = session.game.snail(move.side).shell
      <div class="reminder {move.side.name}" aria-hidden="true" key={move.side}>
        <Spiral
          shell={grown}
          side={move.side}
          real_lip={grown.lip()}
          next_meal={none}
          sources={move.sources}
        />
      </div>
    }
  </div>
}

fn deed(move: Recollection) -> Text {
  verb = if move.sources.is_empty() { "rested at" } else { "moved to" }
  "On turn {move.turn}, {move.side.label} {verb} {move.tile.name()}."
}

fn origin(sources: [Int]) -> Text {
  if sources.is_empty() { return "It was blocked, so that was a rest." }
  meals = sources.map(index => shell.grazed_on(index)).filter(turn => turn >= 1)
  var parts = List<Text>()
  match sources.size - meals.size {
    0 => {}
    1 => parts.push("a segment that it hatched with")
    else => parts.push("{sources.size - meals.size} segments that it hatched with")
  }

  if not meals.is_empty() {
    parts.push("its {if meals.size == 1 { "meal" } else { "meals" }} of {listed(meals)}")
  }

  "That came from {parts.join(" and ")}, ringed on its shell."
}

fn describe(fate: Fate) -> Text {
  match fate {
    :used(turns) => "used on {listed(turns)}"
    :unused => "never used"
    :too_late => "too late to come round"
  }
}

fn listed(turns: [Int]) -> Text {
  require not turns.is_empty()

  (earlier, last) = (turns[..turns.size - 1], turns[turns.size - 1])
  if earlier.is_empty() { return "turn {last}" }
  "turns {earlier.map(turn => "{turn}").join(", ")} and {last}"
}
