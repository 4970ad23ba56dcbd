// Reads short cells without a loop or a branch, so that it can be done in vectors. Each function
// takes the cell's size, and a `word` that has its first eight bytes, and then whatever follows it.
import masks

pub const max_digits = 8

// Returns the digits, one in each byte, with the last at the top and zeros before the first. If the
// cell isn't a number of up to `max_digits` digits, they have `faults`.
pub inline fn digits(word: u64, size: Int) -> u64 {
  aligned = (word ^ 0x3030_3030_3030_3030) <<% bits_after(size)
  if (1 <= size) & (size <= max_digits) { aligned } else { u64.max_value() }
}

// The number of a word's bits that follow a cell of one to eight bytes.
inline fn bits_after(size: Int) -> Int { (size *% -8) & 63 }

// Has a bit set for each byte that's over 9.
pub inline fn faults(digits: u64) -> u64 {
  ((digits +% 0x7676_7676_7676_7676) | digits) & 0x8080_8080_8080_8080
}

// The products wrap, to add pairs of digits, then pairs of those, and then the two halves.
pub inline fn value(digits: u64) -> u64 {
  pairs = ((digits *% 0x0a01) >> 8) & 0x00ff_00ff_00ff_00ff
  fours = ((pairs *% 0x64_0001) >> 16) & 0x0000_ffff_0000_ffff
  (fours & 0xffff) * 10_000 + (fours >> 32)
}

const yes_word = "YES".bytes.load_le64_padded()
const no_word = "NO".bytes.load_le64_padded()

// Whether the cell is yes, no or blank, in either case.
pub inline fn is_yes_or_no(word: u64, size: Int) -> Bool {
  is_yes = (size == 3) & ((word & 0xdf_dfdf) == yes_word)
  is_no = (size == 2) & ((word & 0xdfdf) == no_word)
  is_yes | is_no | (size == 0)
}

pub const no_key = u64.max_value()

// Returns a number that only this cell has, if it has one to seven bytes, and otherwise `no_key`.
pub inline fn key(word: u64, size: Int) -> u64 {
  bytes = word & (u64.max_value() >> bits_after(size))
  if (1 <= size) & (size <= 7) { bytes | (u64(size & 7) << 56) } else { no_key }
}

// Whether the `size` bytes at one place differ from those at another. At least 32 follow each.
pub inline fn differ(bytes: [u8], first: Size, second: Size, size: Int) -> Bool {
  if size > 32 {
    return bytes[first..first + size] != bytes[second..second + size]
  }

  (a, b) = (bytes[first..first + 32], bytes[second..second + 32])
  masks.bitmask_x32(at => a[at] != b[at]).trailing_zeros() < size
}
