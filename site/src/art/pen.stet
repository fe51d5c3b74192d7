// Short ways to draw plain shapes.
import browser
import math { tau }

pub type Pen = CanvasRenderingContext2D

pub const ink = "#2b2024"
pub const cream = "#fff4dc"

pub fn box(pen: Pen, color: Str, x: F64, y: F64, width: F64, height: F64, radius: F64 = 0.0) {
  pen.fill_style = color
  pen.begin_path()
  pen.round_rect(x, y, width, height, radius)
  pen.fill()
}

pub fn oval(pen: Pen, color: Str, x: F64, y: F64, across: F64, down: F64, turn: F64 = 0.0) {
  pen.fill_style = color
  pen.begin_path()
  pen.ellipse(x, y, across, down, turn, 0, tau)
  pen.fill()
}

pub fn disc(pen: Pen, color: Str, x: F64, y: F64, radius: F64) {
  oval(pen, color, x, y, radius, radius)
}

// `path` is written as it is in SVG.
pub fn shape(pen: Pen, color: Str, path: Str) {
  pen.fill_style = color
  pen.fill(Path2D(path), :evenodd)
}

pub fn line(pen: Pen, color: Str, thickness: F64, path: Str) {
  pen.stroke_style = color
  pen.line_width = thickness
  pen.line_cap = :round
  pen.line_join = :round
  pen.stroke(Path2D(path))
}

// The words are centered on the point.
pub fn label(pen: Pen, color: Str, size: F64, words: Str, x: F64, y: F64) {
  pen.fill_style = color
  pen.font = "800 {size}px ui-rounded, 'Trebuchet MS', system-ui, sans-serif"
  pen.text_align = :center
  pen.text_baseline = :middle
  pen.fill_text(words, x, y)
}

// Runs `draw` with the origin moved to a point, and then puts the pen back as it was.
pub fn at(pen: Pen, x: F64, y: F64, draw: fn()) {
  pen.save()
  pen.translate(x, y)
  draw()
  pen.restore()
}

// A number from 0 to 1 that looks random, but is always the same for the same `n`.
pub fn scatter(n: Int) -> F64 { ((F64(n) * 12.9898).sin() * 43758.5453).floor_mod(1.0) }
