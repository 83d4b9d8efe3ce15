// Writes shapes as the data of SVG paths.
import ../rules/geometry { Point }
import ../rules/outline { Outline }

pub fn pair(point: Point) -> Text { "{point.x.to_fixed(1)} {point.y.to_fixed(1)}" }

pub fn pairs(points: [Point]) -> Text { points.map(pair).join(" ") }

pub fn of(outline: Outline) -> Text {
  curves = outline.curves.map(curve => "{pair(curve.control)} {pair(curve.to)}")
  "M{pair(outline.curves[0].from)}Q{curves.join(" ")}Z"
}

pub fn circle(centre: Point, radius: F64) -> Text {
  arc = "a{radius} {radius} 0 0 1"
  "M{pair(centre - Point(radius, 0.0))}{arc} {2.0 * radius} 0{arc} {-2.0 * radius} 0Z"
}

pub fn rounded_box(top_left: Point, size: Point, radius: F64) -> Text {
  (r, across, down) =
    (radius, (size.x - 2.0 * radius).to_fixed(1), (size.y - 2.0 * radius).to_fixed(1))
  "M{pair(top_left + Point(r, 0.0))}h{across}q{r} 0 {r} {r}v{down}q0 {r} -{r} {r}"
    + "h-{across}q-{r} 0 -{r} -{r}v-{down}q0 -{r} {r} -{r}Z"
}
