// The name of the computer's skill, which opens a list of them all.
import widgets/menus

import ../rules/opponent { Skill }
import ../session

pub view SkillPicker(chosen: Skill) {
  <span class="skill-picker">
    <menus.Select aria-label="Steel's skill" popup_label="Skills">
      view label() { {chosen.label} }
      for skill in Skill.all {
        <menus.Option selected={skill == chosen} on.click={session.change_skill(skill)}>
          {skill.label}
        </menus.Option>
      }
    </menus.Select>
  </span>
}
