import test_tabs { wait }
import ./app { open_day }
import ./art/music { title }

data QuietSpeaker {}

QuietSpeaker is Speaker {
  fn play(self, _tune: Tune) -> Speaker.play { :ok }
}

with test_tabs, Speaker = QuietSpeaker {}

// The tunes that start during `steps`, or in the time that a drive and its search then take.
fn heard(steps: fn()) -> List<Text> {
  before = Speaker.play.calls.size
  steps()
  wait(7s)
  Speaker.play.calls[before..].map(call => title(call.args.tune))
}

test "a drive has sound unless the game is muted" {
  tab = open_day(10)
  expect heard(() => tab.click("Swap with Mr Tan")) == ["bell", "rustle"]
  tab.click("Mute")
  expect heard(() => tab.click("Stay put")) == []
}
