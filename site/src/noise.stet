// Numbers that look random but are the same every time, so that a saved line gives the same dust.

// A number from 0 up to 1. Each `channel` is a separate sequence.
pub fn noise(index: Int, channel: Int) -> F64 {
  wave = (F64(index) * 12.9898 + F64(channel) * 78.233).sin_full_range() * 43758.5453
  wave - wave.floor()
}
