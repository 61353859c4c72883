// The clink of coins and the bell of an opening door. This is given only the beats of a tune, so it
// never learns which window was chosen.
import browser
import icons { Icon }
import storage
import ./tunes { Beat }

live muted = storage.slot("muted", false, area: :device)

var audio: AudioContext? = none

// Audio that's allowed to start still takes a moment to.
const longest_wake = 2s

// A test listens through this.
pub port Speaker {
  wake()
  play(tune: List<Beat>)
}

pub data BrowserSpeaker {}

pub BrowserSpeaker is Speaker {
  fn wake(self) { wake_and_play([]) }
  fn play(self, tune: List<Beat>) { wake_and_play(tune) }
}

// A browser only allows sound after a click or a key, so a game calls this at each, and as it
// appears.
pub fn wake() {
  if not @muted.value { Speaker.wake() }
}

pub fn play(tune: List<Beat>) {
  if not @muted.value { Speaker.play(tune) }
}

action wake_and_play(tune: List<Beat>) {
  overlap if running

  if @audio is none and window.supports("AudioContext") { @audio = AudioContext() }
  context = @audio else return
  if context.state != :running {
    asked = Clock.monotonic()
    await context.resume() catch _ { return }

    // Until a click or a key wakes it, the tunes pile up here, and mustn't all play at once.
    if Clock.monotonic() - asked > longest_wake { return }
  }

  for i, beat in tune {
    start = context.current_time + F64(i * tunes.beat_length.ms()) / 1000.0
    match beat {
      :clink => clink(context, start)
      :door_bell => chime(context, [784.0, 988.0, 1175.0, 1568.0], start)
      :turn_chime => chime(context, [523.0, 784.0], start)
      :rest => {}
    }
  }
}

// A coin rings at a few unrelated pitches, and bounces once.
fn clink(context: AudioContext, start: F64) {
  for pitch in [2637.0, 3951.0, 5920.0] {
    ring(context, pitch, start, length: 0.09)
    ring(context, pitch, start + 0.06, length: 0.2)
  }
}

fn chime(context: AudioContext, pitches: [F64], start: F64) {
  for i, pitch in pitches { ring(context, pitch, start + F64(i) * 0.11, length: 0.9) }
}

fn ring(context: AudioContext, pitch: F64, start: F64, length: F64) {
  (tone, volume) = (OscillatorNode(context, frequency: pitch), GainNode(context))
  volume.gain.set_value_at_time(0.08, start)
  volume.gain.exponential_ramp_to_value_at_time(0.001, start + length)
  tone.connect(volume)
  volume.connect(context.destination)
  tone.start(start)
  tone.stop(start + length)
}

pub view MuteButton() {
  <button
    class="ghost icon"
    aria-label="Mute"
    data-tip="Mute"
    aria-pressed={@muted.value}
    on.click={
      @muted.set(not @muted.value)
      wake()
    }
  >
    <Icon name={if @muted.value { icons.volume_x } else { icons.volume_2 }}/>
  </button>
}
