// The way through a finished game, and what the page has to say about each position.
import ../rules/game { turn_count }
import ../session

pub view Scrubber() {
  <div class="scrubber">
    <label>
      <span>"Drag to look back"</span>
      <input
        type="range"
        min="0"
        max={2 * turn_count}
        value={session.moves_shown}
        on.input={session.look_back_to(value)}
      />
    </label>
  </div>
}
