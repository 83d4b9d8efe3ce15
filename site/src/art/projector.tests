// Plays one loop of a poster from its text, by SVG's rules for animation, and gives what's on the
// screen. test/poster.mjs has a real browser do that.
import ../rules/geometry { Point }
import ./planimeter { flatten, numbers_in }

// Outside its time an animation has no effect, and the attribute has the value that's written.
data Span { begin: F64, length: F64 }
data Motion { span: Span, times: List<F64>, values: List<List<Point>> }

// `value` is a path's corners, or the pair of numbers in a group's first transform. A still group
// may have a scale after that.
data Element {
  kind: Kind = :group,
  id: Text = "",
  value: List<Point> = [],
  inner_scale: F64 = 1.0,
  is_hidden: Bool = false,
  motion: Motion? = none,
  switch: (Span, Text)? = none,
  children: List<Element> = [],
}

type Kind = group | translate | scale | path(fill: Text)

pub type Film { layers: List<Element> }

// Its corners are in the wall's millimetres.
pub data Shape { fill: Text, corners: List<Point> }

pub fn Film.new(svg: Str) -> Film {
  var open: List<Element> = [Element {}]
  for tag in svg.split('<') {
    last = open.size - 1
    match tag.cut('>').0.cut(' ').0 {
      "g" => open.push(read_group(tag))
      "path" => open.push(Element {
        kind: :path(attribute(tag, "fill")),
        value: if open.any(it => it.id != "") { flatten(attribute(tag, "d")) } else { [] },
      })
      "animate" if attribute(tag, "attributeName") == "d" => {
        open[last].motion = read_motion(tag, value => flatten(value))
      }
      "animateTransform" => {
        expect open[last].kind == transform_named(attribute(tag, "type"))
        open[last].motion = read_motion(tag, value => pair_in(value))
      }
      "set" => open[last].switch = (read_span(tag), attribute(tag, "to"))
      "/g" | "/path" => {
        closed = open.remove(last)
        open[last - 1].children.push(closed)
      }
      else => {}
    }
  }

  expect open.size == 1
  Film { layers: open[0].children.flat_map(it => it.children) }
}

// What one letter shows in one layer, from back to front.
pub fn Film.shapes(self, layer: Str, letter: Int, ms: F64) -> List<Shape> {
  at = @layers.find_where(it => it.id == layer) else panic("no such layer")
  @layers[at].children[letter].shapes(ms)
}

fn Element.shapes(self, time: F64) -> List<Shape> {
  var is_hidden = @is_hidden
  if @switch is some((span, display)) and span.has(time) { is_hidden = display == "none" }
  if is_hidden { return [] }

  value = if @motion is some(motion) and motion.span.has(time) { motion.at(time) } else { @value }
  if @kind is :path(fill) { return [Shape { fill, corners: value }] }
  var shapes = @children.flat_map(child => child.shapes(time))
  for edit shape in shapes {
    for edit corner in shape.corners {
      if @kind is :translate { corner = corner * @inner_scale + value[0] }
      if @kind is :scale { corner = corner * value[0].x }
    }
  }

  shapes
}

fn Span.has(self, time: F64) -> Bool { @begin <= time < @begin + @length }

fn Motion.at(self, time: F64) -> List<Point> {
  part = (time - @span.begin) / @span.length
  next = @times.partition_point(it => it <= part)
  along = (part - @times[next - 1]) / (@times[next] - @times[next - 1])
  List.filled_by(
    @values[0].size,
    i => @values[next - 1][i] * (1.0 - along) + @values[next][i] * along,
  )
}

fn read_group(tag: Str) -> Element {
  transforms = attribute(tag, "transform")
  (transform, inner_scale) = transforms.cut_text(" scale")
  Element {
    kind: transform_named(transform.cut('(').0),
    id: attribute(tag, "id"),
    value: if transform == "" { [] } else { pair_in(transform) },
    inner_scale: pair_in(inner_scale else "1")[0].x,
    is_hidden: attribute(tag, "display") == "none",
  }
}

table transform_named(name: Str) -> Kind {
  "translate" => :translate
  "scale"     => :scale
  else        => :group
}

fn read_motion(tag: Str, read_value: fn(Str) -> List<Point>) -> Motion {
  values = attribute(tag, "values")
  Motion {
    span: read_span(tag),
    times: numbers_in(attribute(tag, "keyTimes")),
    values: values.split(';').list().map(value => read_value(value)),
  }
}

// An animation that wasn't timed from the start of the melt wouldn't loop with it.
fn read_span(tag: Str) -> Span {
  begin = attribute(tag, "begin")
  offset = begin.strip_prefix("melt.begin") else panic("it isn't timed from the melt")
  Span {
    begin: if offset == "" { 0.0 } else { read_ms(offset) },
    length: read_ms(attribute(tag, "dur")),
  }
}

fn read_ms(clock: Str) -> F64 { clock.strip_suffix("ms")?.to_float() else panic("not in ms") }

fn pair_in(text: Str) -> List<Point> {
  numbers = numbers_in(text)
  [Point(numbers[0], numbers[numbers.size - 1])]
}

// It's empty if the tag hasn't got that attribute.
pub fn attribute(tag: Str, name: Str) -> Text { (tag.cut_text(" {name}='").1 else "").cut('\'').0 }
