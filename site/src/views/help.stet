// The rules, for someone who has never played.
import widgets/dialog
import widgets/shortcuts

import ../keys
import ../rules/game { Game, turn_count }
import ../rules/mineral { Mineral }
import ./gem { GemIcon }
import ./spiral { Spiral }

pub view Help(on.close) {
  live example = Game(7).brass.shell

  <dialog.Dialog class="help" aria-label="The rules" on.close={on.close()}>
    <h2 tabindex="-1" autofocus>"How to play"</h2>
    <div class="lesson">
      <figure class="brass">
        <Spiral shell={@example} side={:brass} real_lip={@example.lip()} next_meal={none}/>
      </figure>
      <ol>
        <li>
          <b>"Stay warm. "</b>
          "You score for each turn that you end on one of the six orange tiles beside the vent. "
          "The higher score after {turn_count} turns wins."
        </li>
        <li>
          <b>"Move by your shell. "</b>
          "Choose one of the three marked segments, which lie one whorl beneath the lip and are "
          "outlined in white. A crawl "
          <GemIcon mineral={Mineral { heading: :east, gait: :crawl }}/>
          " goes one tile. A leap "
          <GemIcon mineral={Mineral { heading: :east, gait: :leap }}/>
          " goes two, over anything between."
        </li>
        <li>
          <b>"Graze where you land. "</b>
          "That mineral joins your lip, and is marked five, six and seven turns later. The tile "
          "regrows with its arrow turned one step clockwise."
        </li>
        <li>
          <b>"Rest only when you're blocked. "</b>
          "You can't land on the vent, on your rival or past the edge. If that rules out all "
          "three segments, you stay put, and still graze and score."
        </li>
        <li>
          <b>"Plan first. "</b>
          "Picking tiles only sketches a route, and the shell that it would grow. Take it one "
          "step at a time, since your rival may spoil it. A shell never forgets, so there's no "
          "undo."
        </li>
        <li>
          <b>"Choose your match. "</b>
          "If the computer is too easy or too hard, pick another skill beside Steel's name, at any "
          "time in the game."
        </li>
        <li>
          <b>"Look back. "</b>
          "A finished game shows its turning points, and you can try again from any of your turns."
        </li>
      </ol>
    </div>
    <details>
      <summary>"Keys"</summary>
      <shortcuts.Sheet commands={keys.commands}/>
    </details>
    <footer><button class="primary" on.click={on.close()}>"Got it"</button></footer>
  </dialog.Dialog>
}
