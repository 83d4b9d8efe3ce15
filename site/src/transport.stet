// Playing and scrubbing the melt, and where the ink is at that moment.
import icons { Icon }
import ./rules/tempo { Pace, ticks_per_ms }
import ./studio
import ./units { microlitres, seconds }

pub view Transport() {
  duration = studio.timing.length()

  <div class="transport">
    <button class="primary" disabled={duration == 0} on.click={studio.play_or_pause()}>
      if studio.is_playing {
        <Icon name={icons.pause}/>
        "Pause"
      } else if studio.is_over and duration > 0 {
        <Icon name={icons.rotate_ccw}/>
        "Again"
      } else {
        <Icon name={icons.play}/>
        "Melt"
      }
    </button>
    <div class="scrubber">
      <Scrubber duration={duration}/>
      <span class="clock" aria-hidden="true">
        "{seconds(studio.ticks)} of {seconds(duration)} s"
      </span>
    </div>
    <Totals/>
  </div>
}

// The slider counts in steps, so that an arrow key moves it far enough to see.
const step = 50 * ticks_per_ms

view Scrubber(duration: Int) {
  <input
    type="range"
    aria-label="Scrub through the melt"
    aria-valuetext="{seconds(studio.ticks)} of {seconds(duration)} seconds"
    min="0"
    max={duration.ceil_div(step)}
    disabled={duration == 0}
    value={studio.ticks.ceil_div(step)}
    on.input={studio.scrub_to(value * step)}
  />
}

pub view PaceChooser() {
  <div class="setting pace">
    <span id="pace">"Pace"</span>
    <div class="segmented" role="group" aria-labelledby="pace">
      for pace in Pace.all {
        <button aria-pressed={studio.pace == pace} on.click={studio.set_pace(pace)}>
          "{pace.label}×"
        </button>
      }
    </div>
  </div>
}

view Totals() {
  ledger = studio.grown.ledger(studio.time)

  <dl class="figures totals">
    <div><dt>"In the caps"</dt><dd>{microlitres(ledger.in_caps)}</dd></div>
    <div><dt>"In the puddles"</dt><dd>{microlitres(ledger.in_puddles)}</dd></div>
  </dl>
}
