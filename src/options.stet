import ./shapes/shape { Kind }

// A distance in the caller's units. The range keeps its square, and any ratio of two, finite.
pub type Length = F64 where 1e-9 <= it <= 1e12

pub type Width = F64 where 0.0 <= it <= 1e12

pub type Delay = Duration where it >= 0s

// Every length is in the same units as the samples. The defaults suit CSS pixels.
pub data Options {
  // The ink's width at no pressure and at full pressure.
  min_width: Width = 1.0,
  max_width: Width = 4.0,
  // How far along the ink each end thins out, down to `min_width`. With none, the ends are blunt.
  taper: Length? = none,
  // How far around each point a slow stroke is averaged. Wobbles smaller than this fade, and so do
  // details, so lower it for tiny writing.
  smoothing: Length = 12.0,
  // How far past the last sample the tip looks. At 0s there's no tip.
  prediction: Delay = 16ms,
  max_tip_length: Length = 24.0,
  // The pen counts as still while it has been this near its latest sample. A pause begins when
  // it's still, and lasts until a sample is over twice this far from where it was last still.
  still_radius: Length = 4.0,
  // How long the pen has to be still before a shape is offered.
  hold_time: Delay = 500ms,
  // How far a shape may be from what was drawn. With none, no shape is ever offered.
  shape_tolerance: Length? = 8.0,
  // The kinds of shape that may be offered, in any order.
  shape_kinds: List<Kind> = Kind.all,
} where min_width <= max_width

pub fn Options.width_at(self, pressure: F64) -> F64 {
  // Rounding, here or in smoothing the pressure, could take the sum just past either end.
  (@min_width + (@max_width - @min_width) * pressure).clamp(@min_width, @max_width)
}
