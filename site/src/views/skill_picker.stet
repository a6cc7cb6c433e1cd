// The name of the computer's skill, which opens a list of them all.
import widgets/menus

import ../keys
import ../rules/opponent { Skill }
import ../turns

pub view SkillPicker(chosen: Skill) {
  // The button has the focus after a pick, and would open its list for any letter or digit. No
  // skill's name begins with one of the game's keys, so those go on playing.
  fn press_on_button(key: KeyEvent) {
    if not keys.is_command(key) { return }
    menus.close_menu()
    keys.press(key)
  }

  // Keys that are pressed in the open list don't reach the game.
  <span class="skill-picker" on.keydown={event.stop_propagation()}>
    <menus.Select
      aria-label="Steel's skill"
      popup_label="Skills"
      on.keydown={press_on_button(event)}
    >
      view label() { {chosen.label} }
      for skill in Skill.all {
        <menus.Option selected={skill == chosen} on.click={turns.change_skill(skill)}>
          {skill.label}
        </menus.Option>
      }
    </menus.Select>
  </span>
}
