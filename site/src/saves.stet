// What the browser keeps of the game: the day's journal, and the best day.
import storage
import ./game
import ./rules/journal { Journal }

// Another tab's moves are followed, so two tabs never play the same day in two ways. The area
// `:unsent` outlasts a crash, and what it puts back arrives as another tab's moves do.
live journal_slot =
  storage.slot("journal", Journal { seed: 0 }, area: :unsent, on.outside_change: follow_other_tab())

live best_slot = storage.slot("best-haul", 0, area: :unsent)

fn follow_other_tab() {
  if @journal_slot.found is some(newest) { game.follow(newest) }
}

pub fn keep_day(journal: Journal) { @journal_slot.set(journal) }

// This asks the browser again, since a tab that was asleep isn't told what it missed.
pub fn newest_day() -> Journal? {
  @journal_slot.read_again()
  @journal_slot.found
}

pub fn keep_if_best(total: Int) { @best_slot.change(best => best = max(best, total)) }

// Waits until the moves that a crash took are back. Nothing announces that there were none, but a
// file is read only after they've been looked for.
pub fn crash_recovery() { _ = await Storage.get_file("none") }

// Earlier versions saved where a crash could lose it. Those slots are never written, and are read
// only by the two values below.
live old_journal_slot = storage.slot("journal", Journal { seed: 0 })
live old_best_slot = storage.slot("best-haul", 0)

// The day to open on. An old save counts only until this version has saved a day of its own.
pub live opening_day = @journal_slot.found else @old_journal_slot.found
pub live best_haul = max(@best_slot.value, @old_best_slot.value)
