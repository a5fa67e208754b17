// Little tunes, which let the player follow the evening by ear.
import browser
import ./game
import ./saved
import ./words/news

// A note's pitch is in semitones above middle C, and its times are in seconds.
data Note { pitch: Int, start: F64, length: F64 }

type Tune = insult | whisper | guess | amends | fanfare | closing_time

fn notes_of(tune: Tune) -> List<Note> {
  match tune {
    :insult => run([-5, -11], 0.11, 0.2)
    :whisper => run([24, 26], 0.06, 0.08)
    :guess => run([12, 18, 24], 0.07, 0.4)
    :amends => run([7, 12], 0.1, 0.3)
    :closing_time => run([-5, -6, -7, -8], 0.35, 1.0)
    :fanfare => run([7, 7, 7, 12], 0.11, 1.5)
      + [0, 16, 19].map(pitch => Note { pitch, start: 0.33, length: 1.5 })
  }
}

// One note after another, with the last one held.
fn run(pitches: [Int], beat: F64, held: F64) -> List<Note> {
  List.filled_by(pitches.size, i => Note {
    pitch: pitches[i],
    start: F64(i) * beat,
    length: if i == pitches.size - 1 { held } else { beat },
  })
}

// A browser allows sound only after a click or a key press, so this is made for the first tune.
var audio: AudioContext? = none

fn play(tune: Tune) {
  if saved.is_muted or not window.supports("AudioContext") { return }
  if @audio is none { @audio = AudioContext() }
  context = @audio else return
  for note in notes_of(tune) {
    start = context.current_time + note.start
    frequency = 261.63 * F64(2).pow(F64(note.pitch) / 12.0)
    tone = OscillatorNode(
      context,
      frequency: frequency,
      type: if tune == :fanfare { :sawtooth } else { :triangle },
    )
    volume = GainNode(context)
    volume.gain.set_value_at_time(if tune == :whisper { 0.03 } else { 0.09 }, start)
    volume.gain.exponential_ramp_to_value_at_time(0.004, start + note.length)
    tone.connect(volume)
    volume.connect(context.destination)
    tone.start(start)
    tone.stop(start + note.length)
  }
}

// This draws nothing. It plays along for as long as it's on the page.
pub view Accompaniment() {
  live story = news.latest(game.evening)

  task follow_the_news {
    restart on @story

    latest = @story else return
    match latest.tone {
      :rude => play(:insult)
      :contrite => play(:amends)
      :hushed | :flattering => play(if latest.is_a_guess { :guess } else { :whisper })
    }
  }

  task mark_the_end {
    run while game.evening.is_over()

    play(if game.evening.is_revealed { :fanfare } else { :closing_time })
  }
}
