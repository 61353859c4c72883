// The clink of coins and the bell of an opening door. Friends may be in the same room, so no sound
// depends on which window was chosen.
import browser
import icons { Icon }
import storage
import ../../share/sight { Action }

live muted = storage.slot("muted", false, area: :device)

var audio: AudioContext? = none

const seconds_between_coins = 0.28

// A browser only allows sound after a click or a key, so a game calls this at each, and as it
// appears.
pub action wake() {
  restart if running

  if @muted.value { return }
  if @audio is none and window.supports("AudioContext") { @audio = AudioContext() }
  if @audio is some(context) {
    await context.resume() catch _ {}
  }
}

pub fn play_move(action: Action) {
  for coin in 0..action.coins_heard() { clink(F64(coin) * seconds_between_coins) }
  if action is :opened(_, coins) {
    chime([784.0, 988.0, 1175.0, 1568.0], F64(coins) * seconds_between_coins)
  }
}

// This waits for the last move's coins to land.
pub fn play_your_turn() { chime([523.0, 784.0], 1.5) }

// A coin rings at a few unrelated pitches, and bounces once.
fn clink(delay: F64) {
  for pitch in [2637.0, 3951.0, 5920.0] {
    ring(pitch, delay, length: 0.09)
    ring(pitch, delay + 0.06, length: 0.2)
  }
}

fn chime(pitches: [F64], delay: F64) {
  for i, pitch in pitches { ring(pitch, delay + F64(i) * 0.11, length: 0.9) }
}

fn ring(pitch: F64, delay: F64, length: F64) {
  context = @audio else return

  // A context that's asleep would save the sounds up, and play them all at once.
  if @muted.value or context.state != :running { return }
  start = context.current_time + delay
  (tone, volume) = (OscillatorNode(context, frequency: pitch), GainNode(context))
  volume.gain.set_value_at_time(0.08, start)
  volume.gain.exponential_ramp_to_value_at_time(0.001, start + length)
  tone.connect(volume)
  volume.connect(context.destination)
  tone.start(start)
  tone.stop(start + length)
}

pub view MuteButton() {
  <button
    class="ghost icon"
    aria-label="Mute"
    data-tip="Mute"
    aria-pressed={@muted.value}
    on.click={
      @muted.set(not @muted.value)
      wake()
    }
  >
    <Icon name={if @muted.value { icons.volume_x } else { icons.volume_2 }}/>
  </button>
}
