// Whether a new day may take the place of this one. The two conditions are meant to differ, on a
// day where nobody has moved yet.
import widgets/dialog
import ./game

// "Start a new day" is a single press, which may be a slip, and an untouched day's deal is lost
// too. So it asks until the day has ended.
pub fn to_start_over() -> Bool { game.has_day_ended or await ask("Start a new day?") }

// Whoever fills in "Players" or follows a link has already said which day they want. So they're
// asked only if that would lose the moves of an unfinished day.
pub fn to_lose_moves(question: Str) -> Bool {
  game.is_untouched or game.has_day_ended or await ask(question)
}

fn ask(question: Str) -> Bool {
  await dialog.confirm(
    question,
    detail: "This day’s haul will be lost.",
    accept: "New day",
    decline: "Keep riding",
  )
}
