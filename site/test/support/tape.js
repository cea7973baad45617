// Stands in for the page's AudioContext, and records all that reaches its destination. Every node
// is the browser's own. The tape moves only when it's told to, so a slow machine hears the same.
window.AudioContext = class Tape extends OfflineAudioContext {
  // Some browsers start a context asleep, and a phone puts it back to sleep when it's locked.
  isAwake = false;

  // The rate isn't the synthesizer's, so a page that confused the two would be out of tune.
  constructor() {
    super({ numberOfChannels: 2, sampleRate: 48000, length: 48000 * 45 });
    if (window.tape) throw new Error("the page made a second AudioContext");
    window.tape = this;
  }

  get state() { return this.isAwake ? "running" : "suspended"; }

  async resume() { this.isAwake = true; }

  // Lets this many seconds be heard, and returns the time at which they began.
  async roll(seconds) {
    if (!this.isAwake) throw new Error("the page left its AudioContext asleep");
    const began = this.currentTime;
    const paused = this.suspend(began + seconds);
    if (this.recording) super.resume(); else this.recording = this.startRendering();
    await paused;
    return began;
  }

  async finish() {
    super.resume();
    const sound = await this.recording;
    this.ears = [sound.getChannelData(0), sound.getChannelData(1)];
  }

  cut(ear, from, to) {
    return ear.subarray(Math.round(from * this.sampleRate), Math.round(to * this.sampleRate));
  }

  // The largest sample in each ear, where 1 is the most that can be played.
  peaks(from, to) {
    return this.ears.map(ear =>
      this.cut(ear, from, to).reduce((most, sample) => Math.max(most, Math.abs(sample)), 0));
  }

  // How loud each of these pitches is. They're MIDI numbers, and needn't be whole.
  strengths(from, to, pitches) {
    const [left, right] = this.ears.map(ear => this.cut(ear, from, to));
    const tapered = left.map((sample, at) =>
      (sample + right[at]) * Math.sin(Math.PI * at / left.length) ** 2);

    return pitches.map(pitch => {
      const turn = 2 * Math.PI * 440 * 2 ** ((pitch - 69) / 12) / this.sampleRate;
      const [cos, sin] = [Math.cos(turn), Math.sin(turn)];
      let [along, across] = [0, 0];
      for (const sample of tapered) {
        [along, across] = [along * cos - across * sin + sample, along * sin + across * cos];
      }
      return 2 * Math.hypot(along, across) / tapered.length;
    });
  }
};
