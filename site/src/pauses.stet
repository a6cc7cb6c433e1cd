// After some changes, the second half of a double click would land on a control that the player
// didn't mean. So the page holds off some input for a moment, in this window only.

// This is how long Windows and macOS allow between the halves of a double click.
const double_click_time = 500ms

pub type Cause = move_made | try_begun_or_left | skill_picked

// `step` is taking a step, by Go, a second pick or the key. `another_game` is Retry and Play
// another. `pointer` is the pointer anywhere below the masthead. `pointer_on_small_screen` is the
// same in a window that's 60rem wide or less, except on the list of skills.
pub type Input = step | another_game | pointer | pointer_on_small_screen

table holds_off(cause: Cause, input: Input) -> Bool {
  // Two people share one Go button, so a double click could take a turn for each.
  :move_made         | :step                    => true
  // Retry takes Go's place, and could erase a game as it ended.
  :move_made         | :another_game            => true
  // The button that was pressed has gone, and another has taken its place, perhaps Retry.
  :try_begun_or_left | :pointer                 => true
  // The list of skills may have been covering Go or the timeline.
  :skill_picked      | :pointer_on_small_screen => true
  _                  | _                        => false
}

// The cause of each pause that's running, oldest first.
var causes = List<Cause>()

pub fn is_held(input: Input) -> Bool { @causes.any(cause => holds_off(cause, input)) }

pub action begin(cause: Cause) {
  overlap if running

  @causes.push(cause)
  await sleep(double_click_time)

  // Every pause is as long as the others, so by now this one is the oldest.
  _ = @causes.remove(0)
}
