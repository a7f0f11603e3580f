// Runs before the page does. It gives the page and its Web Audio one clock, which moves only while
// a test waits, so that a slow machine gets the same answers as a fast one.
window.rig = (() => {
  const sampleRate = 48000;
  const recordedSeconds = 12;
  const frameMs = 40; // Web Audio can pause every 128 samples, and this is 15 of those.

  let now = 0;
  let lastId = 0;
  const timers = new Map();
  const schedule = (run, ms) => (timers.set(++lastId, { run, due: now + ms }), lastId);
  performance.now = () => now;
  window.setTimeout = (run, ms = 0) => schedule(run, ms);
  window.requestAnimationFrame = (run) => schedule(() => run(now), frameMs);
  window.clearTimeout = window.cancelAnimationFrame = (id) => timers.delete(id);

  async function runDueTimers() {
    for (const [id, { run, due }] of [...timers]) {
      if (due <= now && timers.delete(id)) run();
    }
    await scheduler.postTask(() => {}); // The page draws before this is through.
  }

  // This is Chromium's own Web Audio, with a recording in place of a loudspeaker. As in the
  // strictest browsers, it plays nothing until the page has resumed it.
  let audio = null;
  const device = { wakeMs: 0, latency: 0 };
  window.AudioContext = class extends OfflineAudioContext {
    constructor() {
      super(2, recordedSeconds * sampleRate, sampleRate);
      audio = this;
    }

    get outputLatency() {
      return device.latency;
    }

    async resume() {
      this.waking ??= device.wakeMs && new Promise((done) => setTimeout(done, device.wakeMs));
      await this.waking;
      this.isAwake = true;
    }

    playOn() {
      if (this.rendering) super.resume();
      this.rendering ??= this.startRendering();
      return this.rendering;
    }

    async playFrame() {
      const end = Math.round((this.currentTime + frameMs / 1000) * sampleRate);
      if (end >= this.length) return; // The recording is full.
      const paused = this.suspend((end - 1) / sampleRate);
      this.playOn();
      await paused;
    }
  };

  async function wait(seconds) {
    for (let frame = 0; frame < Math.round((1000 * seconds) / frameMs); frame++) {
      if (audio?.isAwake) await audio.playFrame();
      now += frameMs;
      await runDueTimers();
    }
  }

  const all = (selector) => [...document.querySelectorAll(selector)];
  const nameOf = (element) => element.ariaLabel ?? element.textContent.trim();

  return {
    wait,
    setDevice: (settings) => Object.assign(device, settings),
    texts: (selector) => all(selector).map((element) => element.textContent),
    attribute: (selector, name) => document.querySelector(selector).getAttribute(name),

    async ready() {
      while (!document.querySelector("#stage")) await runDueTimers();
      await wait(0.2);
    },

    async click(name, selector = "button, input, label") {
      const matches = all(selector).filter((element) => nameOf(element).startsWith(name));
      if (matches.length != 1) throw Error(`${matches.length} controls are called ${name}`);
      if (matches[0].disabled) throw Error(`${name} is disabled`);
      matches[0].click();
      await runDueTimers();
    },

    // Every element and attribute, with the state that markup doesn't show. It leaves out the
    // elements that match `apartFrom`, and all that's in them.
    snapshot(apartFrom = ":not(*)") {
      const page = document.documentElement.cloneNode(true);
      page.querySelectorAll(apartFrom).forEach((element) => element.remove());
      const elements = all("*").filter((element) => !element.closest(apartFrom));
      return [
        page.outerHTML.replaceAll("><", ">\n<"),
        `checked: ${all("input").map((input) => input.checked)}`,
        `focus: ${elements.indexOf(document.activeElement)}`,
        `address: ${location.href}`,
      ].join("\n");
    },

    // The left loudspeaker's first seconds since it woke, including what it has yet to play.
    async recording() {
      if (!audio?.isAwake) return Array(recordedSeconds * sampleRate).fill(0);
      return Array.from((await audio.playOn()).getChannelData(0));
    },
  };
})();
