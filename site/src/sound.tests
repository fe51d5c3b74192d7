import test_tabs { wait }
import ./art/music { title }
import ./testing/days { day_of, heist }
import ./testing/steps { open_day, open_saved }

data QuietSpeaker {}

QuietSpeaker is Speaker {
  fn play(self, _tune: Tune) -> Speaker.play { :ok }
}

with test_tabs, Speaker = QuietSpeaker {}

// The tunes that start during `steps`, or in the time that a drive and its search then take.
fn heard(steps: fn()) -> List<Text> {
  before = Speaker.play.calls.size
  steps()
  wait(7s)
  Speaker.play.calls[before..].map(call => title(call.args.tune))
}

test "a drive has sound unless the game is muted" {
  tab = open_day(10)
  expect heard(() => tab.click("Swap with Mr Tan")) == ["bell", "rustle"]
  tab.click("Mute")
  expect heard(() => tab.click("Stay put")) == []
}

test "a drive that's watched again has its sound, even after a reload, unless the game is muted" {
  tab = open_day(10)
  expect heard(() => tab.click("Swap with Mr Tan")) == ["bell", "rustle"]
  expect heard(() => tab.reload()) == []
  expect heard(() => tab.press("r")) == ["bell", "rustle"]
  tab.click("Mute")
  expect heard(() => tab.press("r")) == []
}

test "a getaway gets its search and its fanfare again" {
  tab = open_saved(day_of(5, heist.flat_map(moves => moves)))
  expect heard(() => tab.press("r")) == ["bell", "whistle", "relief", "fanfare"]
}

test "the room doesn't hear of a swap in a tunnel when Di watches it in her turn" {
  tab = open_saved(day_of(5, heist[..2].flat_map(moves => moves)))
  tab.click("I'm Di")
  expect heard(() => tab.press("r")) == ["bell"]
  expect tab.is_visible("Ana took your bag, and left you the durian ($15).")
}
