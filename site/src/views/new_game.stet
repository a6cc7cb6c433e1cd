// The dialog in which to choose a rival and a seafloor.
import widgets/dialog

import ../current
import ../rules/game { Seed }
import ../rules/opponent { Skill }
import ../session
import ../starting

const rivals: List<Skill?> = [:hatchling, :forager, :ancient, none]

table describe(skill: Skill?) -> Str {
  some(:hatchling) => "Reads the shells, but often misjudges them."
  some(:forager)   => "Weighs every meal, and your reply to it."
  some(:ancient)   => "Plays out four turns each, then reads both shells."
  none             => "Take turns on this screen."
}

pub view NewGame(on.close) {
  var skill = session.record.skill
  var seed: Seed? = current.random_seed()

  fn begin() {
    starting.new_game(@seed else return, @skill)
    on.close()
  }

  <dialog.Dialog aria-label="Start a new game" on.close={on.close()}>
    <form on.submit={begin()}>
      <h2>"A new game"</h2>
      <fieldset>
        <legend>"Who plays Steel?"</legend>
        for i, rival in rivals key i {
          name = rival?.label else "A friend"
          <label class="rival">
            <input
              type="radio"
              name="rival"
              aria-label={name}
              checked={@skill == rival}
              on.change={@skill = rival}
            />
            <span><b>{name}</b><small>{describe(rival)}</small></span>
          </label>
        }
      </fieldset>
      <label>
        "Seafloor"
        <input inputmode="numeric" aria-label="Seafloor" value={edit @seed}/>
        <small>
          "From 1 to 9999. The same number always gives the same start, so you can challenge a "
          "friend."
        </small>
      </label>
      <footer>
        <button type="button" on.click={on.close()}>"Cancel"</button>
        <button class="primary" disabled={@seed is none}>"Start"</button>
      </footer>
    </form>
  </dialog.Dialog>
}
