// A number from 0 up to 1 that looks random, but is always the same for the same seed and salt. So
// a phrase grows the same mushrooms each time.
pub fn scatter(seed: Int, salt: Int) -> F64 {
  var bits = u32.wrap(seed + 1) *% 0x9e3779b1 +% u32.wrap(salt) *% 0x7f4a7c15
  bits = (bits ^ (bits >> 16)) *% 0x85ebca6b
  bits = (bits ^ (bits >> 13)) *% 0xc2b2ae35
  F64(bits ^ (bits >> 16)) / 4294967296.0
}

// The same, from -1 up to 1.
pub fn wobble(seed: Int, salt: Int) -> F64 { scatter(seed, salt) * 2.0 - 1.0 }
