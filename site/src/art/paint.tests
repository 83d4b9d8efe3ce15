// By WCAG's formula. A paint that's see-through has none of its own.
fn luminance(paint: Paint) -> F64 {
  expect paint.fill.size == 7
  var sum = 0.0
  for i, weight in [0.2126, 0.7152, 0.0722] {
    level = F64(paint.fill[1 + 2 * i..3 + 2 * i].parse_digits(16) else panic("not hex")) / 255.0
    sum += weight
      * (if level <= 0.04045 { level / 12.92 } else { ((level + 0.055) / 1.055).pow(2.4) })
  }

  sum
}

fn contrast(lighter: Paint, darker: Paint) -> F64 {
  (luminance(lighter) + 0.05) / (luminance(darker) + 0.05)
}

test "on any tile, a hollow has a lit edge, a dimmer floor and a shaded wall" {
  tile = each(Paint.pistachio, Paint.pink, Paint.butter)
  expect contrast(:hollow_edge, tile) > 1.25 and contrast(tile, :hollow_floor) > 1.1
  expect contrast(:hollow_floor, :hollow) > 2.0
}

test "no part of a hollow is nearly as dark as ink" {
  part = each(Paint.hollow, Paint.hollow_floor, Paint.hollow_edge)
  expect contrast(part, :ink) > 4.5
}
