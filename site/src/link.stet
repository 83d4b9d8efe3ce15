// Keeps a design in the page's address, so that it outlasts a reload and can be sent to a friend.
import browser
import router
import ./rules/design { Design }
import ./rules/hollow { Thickness }
import ./rules/layout { Format }
import ./rules/samples

const widest_phone = 600

pub fn put_in_address(design: Design) { router.replace(address_of(design)) }

// The design that was there stays in the history, where Back finds it.
pub fn put_in_new_address(design: Design) { router.step(address_of(design)) }

// This doesn't read the address bar, which lags when the design has been changing quickly.
pub fn to_send(design: Design) -> Text {
  "{window.origin}{window.location.pathname}{address_of(design)}"
}

fn address_of(design: Design) -> Href {
  order = design.order.patches.map(patch => "{patch}").join("-")
  "?say={design.text}&order={order}&thickness={design.thickness}&wall={design.format.name}"
}

// An address may have been edited by hand, so each part that makes no sense is ignored.
pub fn design_in_address() -> Design {
  order = router.query("order") else ""
  patches = order.split('-').list().filter_map(patch => patch.to_int())
  var design = match router.query("say") {
    some(text) => Design(on_one_line(text), patches: patches)
    none => samples.after("")
  }

  design.thickness = thickness_in_address() else design.thickness
  design.format = Format.from_name(router.query("wall") else "") else format_for_screen()
  design
}

// The field would drop a line break, and so join two words.
fn on_one_line(text: Str) -> Text { text.replace("\r", " ").replace("\n", " ") }

fn thickness_in_address() -> Thickness? {
  Thickness.of(try (try router.query("thickness")).to_int())
}

fn format_for_screen() -> Format {
  if Window.size().0 <= widest_phone { :tall } else { :wide }
}
