// The drone of the dryers, the mutter of the customers, and the squeak of the pen.
import browser
import ./on_stage
import ./rules/salon { last_chair }
import ./rules/story { Link }
import ./show

// A browser allows sound only after a click, so this is made when it's first switched on.
var audio: AudioContext? = none

pub var is_on = false

// From 40, when every dryer purrs, to 200.
live loudness = show.salon.dryers.sum(dryer => dryer.blast.loudness)

pub fn toggle() {
  if @audio is none and window.supports("AudioContext") { @audio = AudioContext() }
  @is_on = not @is_on and @audio is not none
}

// The drone is a run of overlapping notes, so it dies away by itself when the task stops.
task drone {
  run while @is_on and not show.is_paused

  loop {
    pitch = 66 + F64(@loudness) * 0.4
    for ratio in [1.0, 1.03, 2.02] {
      play(Note {
        from: pitch * ratio,
        to: pitch * ratio,
        seconds: 1,
        volume: 0.008 + F64(@loudness) / 8000,
      })
    }

    await sleep(480ms)

    // A hidden tab gets no frames, and so falls silent.
    _ = await Window.next_frame()
  }
}

task voices {
  run while @is_on and not on_stage.is_hushed
  restart on on_stage.link

  for note in notes_for(on_stage.link) { play(note) }
}

// A run up the scale to a top C, which is held over a chord.
task finale {
  run while @is_on and show.ovation is not none

  for i, pitch in [523.25, 587.33, 659.25, 698.46, 784, 880, 987.77] {
    play(Note { from: pitch, to: pitch, seconds: 0.2, delay: 1.4 + 0.11 * F64(i) })
  }

  for pitch in [261.63, 392, 659.25, 1046.5] {
    play(Note { from: pitch, to: pitch, seconds: 2.4, volume: 0.05, delay: 2.1 })
  }
}

// A note slides from one pitch to another, in hertz, and is loudest halfway.
data Note { from: F64, to: F64, seconds: F64, volume: F64 = 0.08, delay: F64 = 0.0 }

fn notes_for(link: Link) -> List<Note> {
  voice = 190 + F64(Int(link.teller) * 37 % 200)
  var notes: List<Note> = [
    Note { from: voice, to: voice * 1.3, seconds: 0.09 },
    Note { from: voice * 1.2, to: voice * 0.8, seconds: 0.1, delay: 0.1 },
  ]

  if link.told != link.said { notes += squeaks() }
  if link.chair() == last_chair { notes += fanfare() }
  notes
}

fn squeaks() -> List<Note> {
  [0.24, 0.34, 0.46].map(delay => Note {
    from: 1500,
    to: 1700 + 2000 * delay,
    seconds: 0.08,
    volume: 0.05,
    delay,
  })
}

fn fanfare() -> List<Note> {
  List.filled_by(4, i => {
    pitch = [392.0, 523.25, 659.25, 784][i]
    Note { from: pitch, to: pitch, seconds: 0.3, delay: 0.6 + 0.14 * F64(i) }
  })
}

fn play(note: Note) {
  context = @audio else return
  start = context.current_time + note.delay
  end = start + note.seconds
  tone = OscillatorNode(context, type: :triangle)
  tone.frequency.set_value_at_time(note.from, start)
  tone.frequency.linear_ramp_to_value_at_time(note.to, end)
  swell = GainNode(context, gain: 0)
  swell.gain.set_value_at_time(0, start)
  swell.gain.linear_ramp_to_value_at_time(note.volume, (start + end) / 2)
  swell.gain.linear_ramp_to_value_at_time(0, end)
  tone.connect(swell)
  swell.connect(context.destination)
  tone.start(start)
  tone.stop(end)
}
