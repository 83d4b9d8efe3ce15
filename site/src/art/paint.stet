// Every colour on the wall. The page and the saved poster both paint from this table.
// What's see-through has its alpha here, since a group with an opacity makes Chromium blur the
// whole wall when it's zoomed.

pub table Paint | fill: Literal | stroke: Literal | stroke_width: F64 {
  grout         | "#fbf3df"     | "none"          | 0.0
  pistachio     | "#b7d69f"     | "#a5c88c"       | 1.0
  pink          | "#f5b8bf"     | "#eba5ae"       | 1.0
  butter        | "#f6dd8b"     | "#eace74"       | 1.0
  pale_glaze    | "#ffffff24"   | "none"          | 0.0
  glaze_glint   | "none"        | "#ffffff8c"     | 1.8
  border        | "#5f9468"     | "none"          | 0.0
  border_rose   | "#f2a3af"     | "none"          | 0.0
  border_cream  | "#fbeab4"     | "none"          | 0.0
  ledge         | "#6fa274"     | "#588a5f"       | 1.0
  shadow        | "#5a463226"   | "none"          | 0.0
  hollow        | "#96785e"     | "none"          | 0.0
  hollow_floor  | "#cfb89c"     | "none"          | 0.0
  hollow_edge   | "#fffdf4"     | "none"          | 0.0
  ink           | "#0c0a11"     | "none"          | 0.0
  shine         | "#d5d8ee"     | "none"          | 0.0
  gloss         | "#15131e"     | "none"          | 0.0
  cap           | "#fffefa"     | "#7f6c55"       | 0.9
  cap_shade     | "#a8957a30"   | "none"          | 0.0
  blush         | "#8d7f9666"   | "none"          | 0.0
  scales        | "#fffefa"     | "#b39d7c"       | 0.75
  crown         | "#d9b988"     | "#ad8f62"       | 0.6
  stalk         | "#fdf8ea"     | "#9a8869"       | 0.8
  moss          | "#487c4c"     | "none"          | 0.0
  promise       | "#e0246640"   | "#e02466"       | 1.6
  plot          | "#ffffff59"   | "#e02466"       | 5.0
  pointer       | "none"        | "#e02466"       | 1.6
}

pub data Mark { paint: Paint, path: Text }

pub fn Mark.new(paint: Paint, take path: Text) -> Mark { Mark { paint, path } }
