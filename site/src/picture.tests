import test_tabs { BrowserTab, css }
import ./visits { amounts, area_inside, drawn, open_with, scrub, scrub_to_end }

with test_tabs

fn cap_area(tab: BrowserTab) -> F64 {
  scale = drawn(tab, ".caps g g", "transform")[2]
  area_inside(drawn(tab, ".caps .cap")) * scale * scale
}

test "there's a cap for each mushroom" { expect open_with("M.").count(css(".caps .cap")) == 11 }

test "a cap is drawn as large as the ink that it still holds" {
  tab = open_with(".")
  for ms in [0, 2000, 3300, 3900, 5000] {
    scrub(tab, ms)
    expect cap_area(tab).is_near(F64(amounts(tab, ".totals dd")[0]) * 1.35 / 4.0, 3.0)
  }
}
