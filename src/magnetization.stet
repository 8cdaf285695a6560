// A specimen's magnetization. The unit is the lab's own, since only ratios are reported.

pub data Magnetization { x: F64, y: F64, z: F64 }
pub Magnetization is vector

// `hypot` doesn't overflow or underflow on the way, as a sum of squares would.
pub fn Magnetization.length(self) -> F64 { @x.hypot(@y).hypot(@z) }

// Returns this one's length over the length of `first`.
pub fn Magnetization.fraction_of(self, first: Magnetization) -> F64 {
  claim identical(result, @length() / first.length())

  @length() / first.length()
}
