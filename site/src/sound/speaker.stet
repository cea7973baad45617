// Sends phrases to the browser's Web Audio. Tests put their own Speaker in its place, and listen.
import browser
import ../rules/phrases { Strike }
import ./synth

pub port Speaker {
  // Damps whatever is still sounding, and plays this instead.
  play(strikes: [Strike])
}

pub data WebAudio {}

pub WebAudio is Speaker {
  fn play(self, strikes: [Strike]) { sound(strikes) }
}

data Room { context: AudioContext, input: AudioNode }

// A browser allows sound only after a click or a key press, so this is made for the first note.
var room: Room? = none
var strings = Map<Int, AudioBuffer>()

// Every note of the phrase that's playing goes through this.
var damper: GainNode? = none

fn sound(strikes: [Strike]) {
  if @room is none and not strikes.is_empty() and window.supports("AudioContext") {
    @room = build_room()
  }

  Room { context, input } = @room else return
  if context.state != :running { wake(context) }
  if @damper is some(last) {
    last.gain.set_target_at_time(0.0, context.current_time, 0.03)
  }

  // Making a string takes a moment, so the clock is read only when they're all ready.
  for strike in strikes {
    if not @strings.has(strike.note) { @strings[strike.note] = make_string(strike.note) }
  }

  output = GainNode(context)
  output.connect(input)
  @damper = output
  start = context.current_time + 0.03
  for strike in strikes { schedule(context, strike, start, output) }
}

// A phone suspends the sound when it's locked or takes a call. If it refuses to resume, the next
// phrase asks again.
action wake(context: AudioContext) {
  overlap if running

  await context.resume() catch _ {}
}

fn schedule(context: AudioContext, strike: Strike, start: F64, output: GainNode) {
  down = start + F64(strike.at.ms()) / 1000.0
  up = down + F64(strike.held.ms()) / 1000.0
  string = AudioBufferSourceNode(context, buffer: @strings.get(strike.note))
  felt = GainNode(context)
  felt.gain.set_target_at_time(0.0, up, 0.07)
  string.connect(felt)
  felt.connect(output)
  string.start(down)
  string.stop(up + 0.6)
}

fn make_string(note: Int) -> AudioBuffer {
  samples = synth.struck_string(note)
  buffer = AudioBuffer(length: samples.size, sample_rate: synth.sample_rate)
  buffer.copy_to_channel(Float32Array(samples), 0)
  buffer
}

fn build_room() -> Room {
  context = AudioContext()
  input = GainNode(context, gain: 0.7)
  echo = ConvolverNode(context, buffer: make_echo(context.sample_rate.to_int_clamped()))
  echo_level = GainNode(context, gain: 0.3)
  input.connect(context.destination)
  input.connect(echo)
  echo.connect(echo_level)
  echo_level.connect(context.destination)
  Room { context, input }
}

fn make_echo(rate: Int) -> AudioBuffer {
  (left, right) = (synth.room_echo(1, rate), synth.room_echo(2, rate))
  buffer = AudioBuffer(length: left.size, number_of_channels: 2, sample_rate: rate)
  buffer.copy_to_channel(Float32Array(left), 0)
  buffer.copy_to_channel(Float32Array(right), 1)
  buffer
}
