// What the page asks before it drops a game.
import widgets/dialog

pub table Question | title: Str         | accept: Str     | decline: Str {
  drop_game        | "Drop this game?"  | "Drop the game" | "Keep playing"
  drop_try         | "Drop this try?"   | "Drop the try"  | "Keep playing"
  drop_both        | "Drop both games?" | "Drop both"     | "Keep both"
}

table what_is_lost(question: Question) -> Str {
  :drop_game => "It isn't finished, and its moves would be lost."
  :drop_try  => "It isn't finished, and its moves won't be kept."
  :drop_both => "Your first game would be lost, and so would this try."
}

// Waits for the answer, and returns true for a yes. Stopping the caller withdraws the question.
pub fn ask(question: Question) -> Bool {
  await dialog.confirm(
    question.title,
    detail: what_is_lost(question),
    accept: question.accept,
    decline: question.decline,
    is_destructive: true,
  )
}
