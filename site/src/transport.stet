// Playing and scrubbing the melt, and where the ink is at that moment.
import icons { Icon }
import ./studio

pub view Transport() {
  duration = studio.grown.duration()

  <div class="transport">
    <button class="primary" disabled={duration == 0} on.click={studio.play_or_pause()}>
      if studio.is_playing {
        <Icon name={icons.pause}/>
        "Pause"
      } else if studio.is_over and duration > 0 {
        <Icon name={icons.rotate_ccw}/>
        "Again"
      } else {
        <Icon name={icons.play}/>
        "Melt"
      }
    </button>
    <Scrubber duration={duration}/>
    <Totals/>
  </div>
}

// The slider counts in steps, so that an arrow key moves it far enough to see.
const step_ms = 50

view Scrubber(duration: Int) {
  <input
    type="range"
    aria-label="Scrub through the melt"
    aria-valuetext="{seconds(studio.time)} of {seconds(duration)} seconds"
    min="0"
    max={duration.ceil_div(step_ms)}
    disabled={duration == 0}
    value={studio.time.ceil_div(step_ms)}
    on.input={studio.scrub_to(value * step_ms)}
  />
}

view Totals() {
  ledger = studio.grown.ledger(studio.time)

  <dl class="figures totals">
    <div><dt>"In the caps"</dt><dd>{microlitres(ledger.in_caps)}</dd></div>
    <div><dt>"In the puddles"</dt><dd>{microlitres(ledger.in_puddles)}</dd></div>
  </dl>
}

pub fn microlitres(ink: Int) -> Text { "{ink.with_commas()} µL" }

fn seconds(ms: Int) -> Text { (F64(ms) / 1000.0).to_fixed(1) }
