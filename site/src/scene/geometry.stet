// Points and boxes on the canvas, in CSS pixels.

pub data Point { x: F64, y: F64 }

pub fn Point.distance_to(self, other: Point) -> F64 { (other.x - @x).hypot(other.y - @y) }

pub data Area { left: F64 = 0.0, top: F64 = 0.0, width: F64, height: F64 }

pub fn Area.right(self) -> F64 { @left + @width }

pub fn Area.bottom(self) -> F64 { @top + @height }

pub fn Area.center(self) -> Point { Point { x: @left + @width / 2.0, y: @top + @height / 2.0 } }

pub fn Area.is_within(self, margin: F64, point: Point) -> Bool {
  @left - margin <= point.x <= @right() + margin and @top - margin <= point.y <= @bottom() + margin
}

pub fn blend(from: F64, to: F64, share: F64) -> F64 { from + (to - from) * share }

// A number from 0 up to 1 that looks random, but is always the same for the same arguments.
pub fn scatter(seed: Int, index: Int) -> F64 {
  ((F64(seed % 9973) * 12.9898 + F64(index % 9973) * 78.233).sin() * 43758.5453).floor_mod(1.0)
}
