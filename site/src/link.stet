// Keeps a design in the page's address, so that it outlasts a reload and can be sent to a friend.
import browser
import router
import ./rules/design { Design }
import ./rules/field { Entry }
import ./rules/hollow { Thickness }
import ./rules/layout { Format }
import ./rules/order { Hold }
import ./rules/samples
import ./rules/tempo { Pace }

const widest_phone = 600

pub fn put_in_address(design: Design, pace: Pace) { router.replace(address_of(design, pace)) }

// The design that was there stays in the history, where Back finds it.
pub fn put_in_new_address(design: Design, pace: Pace) { router.step(address_of(design, pace)) }

// This doesn't read the address bar, which lags when the design has been changing quickly.
pub fn to_send(design: Design, pace: Pace) -> Text {
  "{window.origin}{window.location.pathname}{address_of(design, pace)}"
}

// It leaves out the staging that hasn't been used, which keeps it short.
fn address_of(design: Design, pace: Pace) -> Href {
  order = listed(design.order.patches)
  sizes = design.order.beats.map(beat => beat.patches.size)
  holds = design.order.beats.map(beat => Int(beat.hold))
  var address: Href =
    "?say={design.text}&order={order}&thickness={design.thickness}&wall={design.format.name}"
  if sizes.any(size => size > 1) { address = "{address}&beats={listed(sizes)}" }
  if holds.any(hold => hold > 0) { address = "{address}&holds={listed(holds)}" }
  if pace != :usual { address = "{address}&pace={pace.number}" }
  address
}

fn listed(numbers: [Int]) -> Text { numbers.map(number => "{number}").join("-") }

// The address's phrase as the field takes it, which says whether it had to be cut.
pub fn phrase_in_address() -> Entry? { field.enter_link(try router.query("say")) }

// The rest of the design for that phrase. An address may have been edited by hand, so each part
// that makes no sense is ignored.
pub fn design_in_address(said: Entry?) -> Design {
  order = router.query("order") else ""
  patches = order.split('-').list().filter_map(patch => patch.to_int())
  beats = numbers_in_address("beats") else []
  holds = holds_in_address() else []
  var design = match said {
    some(entry) => Design(entry.text(), patches: patches, beats: beats, holds: holds)
    none => samples.after("")
  }

  design.thickness = thickness_in_address() else design.thickness
  design.format = Format.from_name(router.query("wall") else "") else format_for_screen()
  design
}

pub fn pace_in_address() -> Pace {
  Pace.all.first_where(pace => router.query("pace") == pace.number) else :usual
}

fn numbers_in_address(name: Str) -> List<Int>? {
  var numbers = List<Int>()
  for number in (try router.query(name)).split('-') { numbers.push(try number.to_int()) }
  numbers
}

fn holds_in_address() -> List<Hold>? {
  var holds = List<Hold>()
  for seconds in try numbers_in_address("holds") { holds.push(try Hold.of(seconds)) }
  holds
}

fn thickness_in_address() -> Thickness? {
  Thickness.of(try (try router.query("thickness")).to_int())
}

fn format_for_screen() -> Format {
  if Window.size().0 <= widest_phone { :tall } else { :wide }
}
