// The title, and the buttons that aren't part of a turn.
import icons { Icon }

import ../session
import ../sound
import ../tries

pub view Masthead(on.help, on.new_game) {
  <header>
    <hgroup>
      <h1>"The Iron Shell Remembers"</h1>
      if tries.is_try {
        <p class="try">
          <span><span class="badge primary">"A try"</span>" Your first game is kept."</span>
          <button class="small" on.click={tries.back_to_first_game()}>
            "Back to the first game"
          </button>
        </p>
      } else {
        <p>"Spend the most turns beside the vent. What you graze becomes your moves."</p>
      }
    </hgroup>
    <span class="seed">"Seafloor {session.record.seed}"</span>
    <button
      class="ghost icon"
      aria-label={if sound.is_on { "Mute" } else { "Unmute" }}
      on.click={sound.toggle()}
    >
      <Icon name={if sound.is_on { icons.volume_2 } else { icons.volume_x }}/>
    </button>
    <button class="ghost" on.click={on.help()}>"How to play"</button>
    <button on.click={on.new_game()}>"New game"</button>
  </header>
}
