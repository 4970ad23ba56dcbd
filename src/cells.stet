// Reads short cells without a loop. Each function takes the cell's size, and a `word` that has its
// first eight bytes, and then whatever follows it.
import hint
import masks

pub const max_digits = 8

// Returns the digits, one in each byte, with the last at the top and zeros before the first. If the
// cell isn't a number of up to `max_digits` digits, they have `faults`.
pub inline fn digits(word: u64, size: Int) -> u64 {
  if not (1 <= size <= max_digits) { return u64.max_value() }
  (word ^ 0x3030_3030_3030_3030) <<% (64 - 8 * size)
}

// Has a bit set for each byte that's over 9.
pub inline fn faults(digits: u64) -> u64 {
  ((digits +% 0x7676_7676_7676_7676) | digits) & 0x8080_8080_8080_8080
}

// The products wrap, to add pairs of digits, then pairs of those, and then the two halves.
pub inline fn value(digits: u64) -> u32 {
  pairs = ((digits *% 0x0a01) >> 8) & 0x00ff_00ff_00ff_00ff
  fours = ((pairs *% 0x64_0001) >> 16) & 0x0000_ffff_0000_ffff
  u32((fours *% 0x2710_0000_0001) >> 32)
}

// For each size, the bits that a yes, a no or a blank has, whatever its case.
data Answer { mask: u64, bits: u64 }

const answers: [Answer; 4] = [
  Answer { mask: 0, bits: 0 },
  Answer { mask: 0, bits: 1 },
  Answer { mask: 0xdfdf, bits: "NO".bytes.load_le64_padded() },
  Answer { mask: 0xdf_dfdf, bits: "YES".bytes.load_le64_padded() },
]

// Returns true for yes, and false for no or a blank.
pub inline fn yes_or_no(word: u64, size: Int) -> Bool? {
  if 0 <= size <= 3 and (word & answers[size].mask) == answers[size].bits {
    size == 3
  } else {
    none
  }
}

// Whether the `size` bytes at one place differ from those at another. At least 32 follow each.
pub inline fn differ(bytes: [u8], first: Size, second: Size, size: Int) -> Bool {
  if size > 32 {
    hint.cold_path()
    return bytes[first..first + size] != bytes[second..second + size]
  }

  (a, b) = (bytes[first..first + 32], bytes[second..second + 32])
  masks.bitmask_x32(at => a[at] != b[at]).trailing_zeros() < size
}
