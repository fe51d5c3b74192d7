// The bell, the whistle and the rest, which are all made from plain tones.
import browser
import storage
import ./art/music { Tune }
import ./game
import ./playback

live muted = storage.slot("muted", false)
pub live is_muted = @muted.value

// A browser allows sound only after a click or a key press, so this is made for the first tone.
var audio: AudioContext? = none

// This keeps a reload from playing the end of a ride again.
var has_driven = false

pub fn toggle() { @muted.set(not @is_muted) }

// A skip cuts the waits short.
task accompany {
  restart on playback.act

  if playback.act == :driving { @has_driven = true }
  if playback.act == :waiting and not @has_driven { return }
  var elapsed = 0s
  for tune in music.soundtrack(game.day, playback.act) {
    if tune.start > elapsed { await sleep(tune.start - elapsed) }
    elapsed = tune.start
    if not @is_muted { _ = await Speaker.play(tune) }
  }
}

// A test listens by putting its own speaker here.
pub port Speaker {
  play(tune: Tune) within 1s
}

pub data BrowserSpeaker {}

pub BrowserSpeaker is Speaker {
  fn play(self, tune: Tune) -> Speaker.play {
    sound_out(tune)
    :ok
  }
}

fn sound_out(tune: Tune) {
  if not window.supports("AudioContext") { return }
  if @audio is none { @audio = AudioContext() }
  context = @audio else return
  voice: OscillatorType = if tune.voice == :pure { :sine } else { :triangle }
  for index, pitch in tune.pitches {
    start = context.current_time + tune.gap * F64(index)
    end = start + 0.15 + 2.0 * tune.gap
    tone = OscillatorNode(context, frequency: pitch, type: voice)
    volume = GainNode(context)
    volume.gain.set_value_at_time(0.09, start)
    volume.gain.exponential_ramp_to_value_at_time(0.001, end)
    tone.connect(volume)
    volume.connect(context.destination)
    tone.start(start)
    tone.stop(end)
  }
}
