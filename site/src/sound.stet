// The game's noises, which are all short synthesized notes.
import browser
import ./rules/game { Ending, Event }
import ./saved

var audio: AudioContext? = none

// A browser may let sound begin only during a press, so the buttons that lead to any call this.
pub action make_ready() {
  overlap if running

  if not saved.has_sound { return }
  context = audio_context() else return

  // If the browser refuses, the game goes on in silence.
  await context.resume() catch _ { return }
}

fn audio_context() -> AudioContext? {
  if @audio is none and window.supports("AudioContext") { @audio = AudioContext() }
  @audio
}

// Pitches are in semitones from middle C, and times are in seconds. A note glides by `slide`.
data Note {
  pitch: Int,
  slide: Int = 0,
  delay: F64 = 0.0,
  length: F64 = 0.12,
  volume: F64 = 0.15,
  is_harsh: Bool = false,
}

// A streak climbs this scale.
const streak_pitches = [7, 9, 12, 14, 19]

pub fn play_event(event: Event) {
  match event {
    :ran(:allocate(_, _, _), _) => play(Note { pitch: -12, slide: -10, volume: 0.1 })
    :ran(_, some(_)) => play(Note { pitch: 31, slide: -7, length: 0.05, volume: 0.05 })
    :ran(_, none) => {}
    :swept(_, _, award, _) => {
      pitch = streak_pitches[award.multiplier - 1]
      play_run(
        if award.style.breaks_ring {
          [pitch, pitch + 7, pitch + 12, pitch + 19]
        } else {
          [pitch, pitch + 7]
        }
      )
    }
    :promoted(_) => play_run([0, 4, 7, 12, 16, 19, 24])
  }
}

pub fn play_ending(ending: Ending) {
  match ending {
    :crashed(_, _) => play(Note { pitch: -8, slide: -26, length: 0.7, is_harsh: true })
    :out_of_memory => play_run([7, 3, 0, -5, -9, -12])
  }
}

pub fn play_mark() { play(Note { pitch: 0, slide: 24, length: 0.5 }) }

pub fn play_alarm() {
  play(Note { pitch: 10, length: 0.2, volume: 0.06, is_harsh: true })
}

fn play_run(pitches: [Int]) {
  for i, pitch in pitches { play(Note { pitch, delay: 0.06 * F64(i), length: 0.18 }) }
}

fn play(note: Note) {
  if not saved.has_sound { return }
  context = audio_context() else return
  start = context.current_time + note.delay
  end = start + note.length

  tone = OscillatorNode(context, type: if note.is_harsh { :sawtooth } else { :triangle })
  tone.frequency.set_value_at_time(hertz(note.pitch), start)
  tone.frequency.exponential_ramp_to_value_at_time(hertz(note.pitch + note.slide), end)
  volume = GainNode(context)
  volume.gain.set_value_at_time(note.volume, start)
  volume.gain.exponential_ramp_to_value_at_time(0.001, end)

  tone.connect(volume)
  volume.connect(context.destination)
  tone.start(start)
  tone.stop(end)
}

fn hertz(pitch: Int) -> F64 { 261.63 * (F64(pitch) / 12.0).exp2() }

expect hertz(9).is_near(440.0, 0.1)
