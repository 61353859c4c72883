// The clink of coins and the bell of an opening door. This is given only the beats of a tune, so it
// never learns which window was chosen.
import browser
import icons { Icon }
import storage
import ./tunes { Beat }

live muted = storage.slot("muted", false, area: :device)

var audio: AudioContext? = none

// A test listens through this.
pub port Speaker {
  wake()
  play(tune: List<Beat>)
}

pub data BrowserSpeaker {}

pub BrowserSpeaker is Speaker {
  fn wake(self) { wake_audio() }

  fn play(self, tune: List<Beat>) {
    for i, beat in tune {
      delay = F64(i * tunes.beat_length.ms()) / 1000.0
      match beat {
        :clink => clink(delay)
        :door_bell => chime([784.0, 988.0, 1175.0, 1568.0], delay)
        :turn_chime => chime([523.0, 784.0], delay)
        :rest => {}
      }
    }
  }
}

// A browser only allows sound after a click or a key, so a game calls this at each, and as it
// appears.
pub fn wake() {
  if not @muted.value { Speaker.wake() }
}

pub fn play(tune: List<Beat>) {
  if not @muted.value { Speaker.play(tune) }
}

action wake_audio() {
  restart if running

  if @audio is none and window.supports("AudioContext") { @audio = AudioContext() }
  if @audio is some(context) {
    await context.resume() catch _ {}
  }
}

// A coin rings at a few unrelated pitches, and bounces once.
fn clink(delay: F64) {
  for pitch in [2637.0, 3951.0, 5920.0] {
    ring(pitch, delay, length: 0.09)
    ring(pitch, delay + 0.06, length: 0.2)
  }
}

fn chime(pitches: [F64], delay: F64) {
  for i, pitch in pitches { ring(pitch, delay + F64(i) * 0.11, length: 0.9) }
}

fn ring(pitch: F64, delay: F64, length: F64) {
  context = @audio else return

  // A context that's asleep would save the sounds up, and play them all at once.
  if context.state != :running { return }
  start = context.current_time + delay
  (tone, volume) = (OscillatorNode(context, frequency: pitch), GainNode(context))
  volume.gain.set_value_at_time(0.08, start)
  volume.gain.exponential_ramp_to_value_at_time(0.001, start + length)
  tone.connect(volume)
  volume.connect(context.destination)
  tone.start(start)
  tone.stop(start + length)
}

pub view MuteButton() {
  <button
    class="ghost icon"
    aria-label="Mute"
    data-tip="Mute"
    aria-pressed={@muted.value}
    on.click={
      @muted.set(not @muted.value)
      wake()
    }
  >
    <Icon name={if @muted.value { icons.volume_x } else { icons.volume_2 }}/>
  </button>
}
