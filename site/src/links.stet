// A link such as /?day=10 names the day to play.
import router
import widgets/toasts
import ./consent
import ./game
import ./words

// The day is then taken out of the address, or a reload would start it again.
pub fn follow() {
  linked = router.query("day") else return
  match linked.to_int() {
    some(seed) => if await consent.to_lose_moves("Start the day in this link?") {
      game.open_linked_day(seed)
    }
    none => toasts.show(words.unread_link, kind: :warning, duration: 0s)
  }

  router.replace("/")
}
