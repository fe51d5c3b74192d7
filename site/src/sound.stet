// The bell, the whistle and the rest, which are all made from plain tones.
import browser
import storage
import ./game
import ./rules/swaps { no_swaps }

live muted = storage.slot("muted", false)
pub live is_muted = @muted.value

// A browser allows sound only after a click or a key press, so this is made for the first tone.
var audio: AudioContext? = none

// This keeps a reload from playing the end of a ride again.
var has_driven = false

pub fn toggle() { @muted.set(not @is_muted) }

// The waits match the film's, and a skip cuts them short.
task accompany {
  restart on game.act

  match game.act {
    :dealing => melody([392.0, 440.0, 494.0, 587.0, 659.0], 0.1, :sine)
    :driving => {
      @has_driven = true
      melody([1319.0, 1319.0], 0.16, :sine)
      await sleep(1.6s)
      if game.day.latest_sighting().partners != no_swaps {
        melody([330.0, 440.0, 587.0], 0.06, :triangle)
      }
    }
    :searching => {
      melody([1760.0, 1976.0, 1760.0, 1976.0, 1760.0], 0.05, :sine)
      await sleep(1.9s)
      is_caught = game.day.ride.fate() is :confiscated(_)
      melody(if is_caught { [311.0, 294.0, 277.0, 208.0] } else { [392.0, 523.0] }, 0.2, :triangle)
    }
    :waiting => {
      if @has_driven and game.day.ride.fate() == :carried_off(game.day.seat_of(:you)) {
        melody([523.0, 659.0, 784.0, 1047.0, 784.0, 1047.0], 0.12, :triangle)
      }
    }
  }
}

// `pitches` are in hertz, and `gap` is the seconds from one to the next.
fn melody(pitches: [F64], gap: F64, voice: OscillatorType) {
  if @is_muted or not window.supports("AudioContext") { return }
  if @audio is none { @audio = AudioContext() }
  context = @audio else return
  for index, pitch in pitches {
    start = context.current_time + gap * F64(index)
    end = start + 0.15 + 2.0 * gap
    tone = OscillatorNode(context, frequency: pitch, type: voice)
    volume = GainNode(context)
    volume.gain.set_value_at_time(0.09, start)
    volume.gain.exponential_ramp_to_value_at_time(0.001, end)
    tone.connect(volume)
    volume.connect(context.destination)
    tone.start(start)
    tone.stop(end)
  }
}
