// The colors, and the few shapes that everything else is drawn with.
import browser
import math { tau }
import ../rules/sea { Hunter }
import ./camera { Point }

pub type Pen = CanvasRenderingContext2D

pub table Color | rgb: Str {
  red           | "255 62 56"
  rose          | "255 205 190"
  blue          | "58 160 255"
  ice           | "208 238 255"
  gold          | "255 200 90"
  mist          | "150 162 172"
  ink           | "4 8 18"
  white         | "255 255 255"
}

pub fn Color.at(self, opacity: F64) -> Text {
  "rgb({@rgb} / {opacity.clamp(0.0, 1.0).to_fixed(3)})"
}

pub fn disc(pen: Pen, center: Point, radius: F64, style: Str) {
  pen.fill_style = style
  trace_circle(pen, center, radius)
  pen.fill()
}

pub fn ring(pen: Pen, center: Point, radius: F64, width: F64, style: Str) {
  pen.stroke_style = style
  pen.line_width = width
  trace_circle(pen, center, radius)
  pen.stroke()
}

pub fn dashed_ring(pen: Pen, center: Point, radius: F64, width: F64, style: Str) {
  pen.set_line_dash([3.0, 6.0])
  ring(pen, center, radius, width, style)
  pen.set_line_dash([0.0; 0])
}

// Light that fades from the center outward, and adds to what's behind it.
pub fn glow(pen: Pen, center: Point, radius: F64, color: Color, strength: F64) {
  light = pen.create_radial_gradient(center.x, center.y, 0, center.x, center.y, radius)
  light.add_color_stop(0, color.at(strength))
  light.add_color_stop(0.45, color.at(strength * 0.36))
  light.add_color_stop(1, color.at(0.0))
  pen.global_composite_operation = :lighter
  pen.fill_style = light
  trace_circle(pen, center, radius)
  pen.fill()
  pen.global_composite_operation = :source_over
}

pub fn write(pen: Pen, text: Str, center: Point, size: F64, style: Str, max_width: F64? = none) {
  pen.font = "700 {size.to_fixed(0)}px Georgia, 'Liberation Serif', serif"
  pen.text_align = :center
  pen.text_baseline = :alphabetic
  pen.fill_style = style
  pen.fill_text(text, center.x, center.y + size * 0.34, max_width: max_width)
}

fn trace_circle(pen: Pen, center: Point, radius: F64) {
  pen.begin_path()
  pen.arc(center.x, center.y, radius, 0, tau)
}

pub fn Color.of_hunter(hunter: Hunter) -> Color {
  if hunter == :fish { :red } else { :blue }
}
