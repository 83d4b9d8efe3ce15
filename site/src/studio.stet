// The page's state, and the only functions that change it.
import router
import tab
import ./link
import ./rules/design { Design }
import ./rules/field { Entry, Input, Overflow }
import ./rules/hollow { Thickness }
import ./rules/layout { Format }
import ./rules/order { Hold }
import ./rules/pick { Pick }
import ./rules/samples
import ./rules/tempo { Pace, Tempo, ticks_per_ms }
import ./rules/wall { grow }

// Only the phrase is kept here. A second var that held the design would slow every redraw.
var first_phrase = link.phrase_in_address()

pub var chosen = link.design_in_address(@first_phrase)
pub var pace = link.pace_in_address()
pub var picked: Pick? = none
pub var is_playing = is_motion_welcome()

// What the limit on a phrase's length did to the latest edit, or to the link that was opened.
pub var overflow: Overflow? = @first_phrase?.overflow

// How far the melt has got, in real time. `time` is the wall's own.
pub var ticks = 0

// The words of the Ripens row that have the pointer and the focus.
var pointed: Int? = none
var focused: Int? = none

pub live marked = if @pointed is none { @focused } else { @pointed }
pub live grown = grow(@chosen)
pub live timing = Tempo(@grown, @pace)
pub live time = @timing.time_at(@ticks)
pub live is_over = @ticks >= @timing.length()

fn is_motion_welcome() -> Bool { not Window.matches_media("(prefers-reduced-motion: reduce)") }

task keep_address {
  restart on @chosen, @pace

  link.put_in_address(@chosen, @pace)
}

// A word that's taken from under the pointer doesn't say so.
task forget_pointed {
  restart on @chosen.order

  @pointed = none
}

task follow_history {
  restart on router.url

  if router.arrival == :back_forward {
    @pace = link.pace_in_address()
    begin(link.design_in_address(link.phrase_in_address()))
  }
}

// However slow a frame is, the melt keeps to the clock. But it waits while the tab is hidden.
task melt {
  run while @is_playing and tab.visible
  restart on @chosen.text  // Growing a sample mustn't use up its opening.

  var last_frame = (await Window.next_frame()).to_int_clamped()
  while not @is_over {
    frame = (await Window.next_frame()).to_int_clamped()
    @ticks = min(@ticks + (frame - last_frame) * ticks_per_ms, @timing.length())
    last_frame = frame
  }

  @is_playing = false
}

pub fn play_from_start() {
  @ticks = 0
  @is_playing = not @is_over
}

pub fn play_or_pause() {
  if @is_over { play_from_start() } else { @is_playing = not @is_playing }
}

pub fn scrub_to(moment: Int) {
  @is_playing = false
  @ticks = moment.clamp(0, @timing.length())
}

// New words come up as a fresh crowd, which waits to be told to melt.
pub fn write(input: Input) -> Entry {
  entry = field.enter(input, @chosen.text)
  @overflow = entry.overflow
  match entry.effect {
    :unchanged => return entry
    :edited => @chosen.write(entry.text())
    :from_scratch => @chosen.write_from_scratch(entry.text())
  }

  @picked = none
  scrub_to(0)
  entry
}

pub fn try_another() {
  var sample = samples.after(@chosen.text)
  sample.thickness = @chosen.thickness
  sample.format = @chosen.format
  link.put_in_new_address(sample, @pace)
  begin(sample)
}

fn begin(take other: Design) {
  @chosen = other
  @overflow = none
  @focused = none
  @picked = none
  @ticks = 0
  @is_playing = is_motion_welcome()
}

pub fn move_beat(from: Size, to: Size) {
  @chosen.move_beat(from, to)
  scrub_to(0)
}

pub fn join(index: Size) {
  @chosen.join(index)
  scrub_to(0)
}

pub fn part(index: Size, count: Size) {
  @chosen.part(index, count)
  scrub_to(0)
}

pub fn hold(index: Size, seconds: Hold) {
  @chosen.hold(index, seconds)
  scrub_to(0)
}

pub fn set_pace(other: Pace) {
  shown = @time
  @pace = other
  @ticks = @timing.ticks_at(shown)
}

pub fn thicken(thickness: Thickness) { @chosen.thickness = thickness }

// A word's underline depends on where its lines break, so its mushrooms and times may change.
pub fn reshape(format: Format) {
  (earlier, was_over) = (@grown, @is_over)
  @chosen.format = format
  if @picked is some(picked) { @picked = pick.carried(picked, earlier, @grown) }
  @ticks = if was_over { @timing.length() } else { min(@ticks, @timing.length()) }
}

pub fn touch(mushroom: Pick?) { @picked = mushroom }

pub fn point_at(patch: Int?) { @pointed = patch }

// A pointer that's resting on another word gives way.
pub fn focus_on(patch: Int?) {
  @focused = patch
  if patch is not none { @pointed = none }
}

pub fn pick_along(step: Int) { @picked = pick.along(@grown, @picked, step) }
