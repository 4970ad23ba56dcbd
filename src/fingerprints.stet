// Finds names that may be repeated among the pieces of a plan, in four bytes for each name.
//
// A fingerprint has 40 bits. Its top eight choose a bucket, so they needn't be stored. Among a few
// million names, one or two pairs will share a fingerprint by chance.
import ./grid { Span }

pub const bucket_count = 256

pub type Fingerprint = Int where 0 <= it < bucket_count << 32

// `seed` is random, so that nobody can write a plan whose names share their fingerprints.
pub inline fn fingerprint(bytes: [u8], name: Span, seed: u64) -> Fingerprint {
  var hash = mix(bytes, name, seed, seed *% u64.wrap(name.size))
  if name.size > 16 {
    for done in 16..name.size by 16 {
      hash = mix(bytes, Span { start: name.start + done, size: name.size - done }, seed, hash)
    }
  }

  Int((hash *% 0x9e37_79b9_7f4a_7c15) >> 24)
}

// Mixes in the span's first sixteen bytes. That many have to follow its start, even if it's
// shorter.
inline fn mix(bytes: [u8], span: Span, seed: u64, hash: u64) -> u64 {
  (low, high) = head_masks[min(span.size, 16)]
  head = bytes[span.start..span.start + 16]
  (a, b) =
    ((head.load_le64(0) & low) ^ seed, (head.load_le64(8) & high) ^ seed.rotate_left(29) ^ hash)
  (a *% b) ^ a.mul_high(b)
}

const head_masks: List<(u64, u64)> =
  List.filled_by(17, size => (low_bytes(size), low_bytes(size - 8)))

fn low_bytes(count: Int) -> u64 {
  if count >= 8 { u64.max_value() } else { (u64(1) << (8 * max(count, 0))) - 1 }
}

// The fingerprints of one piece, by bucket.
pub type Fingerprints { low_bits: List<u32>, bounds: [u32; bucket_count + 1] }

pub fn Fingerprints.of(all: [Fingerprint]) -> Fingerprints {
  var bounds = [u32(0); bucket_count + 1]
  for each_one in all { bounds[(each_one >> 32) + 1] += 1 }
  for bucket in 0..bucket_count { bounds[bucket + 1] += bounds[bucket] }

  var low_bits = List.filled(all.size, u32(0)), next = copy bounds
  for each_one in all {
    edit at = next[each_one >> 32]
    low_bits[at] = u32.wrap(each_one)
    at += 1
  }

  Fingerprints { low_bits, bounds }
}

inline fn Fingerprints.bucket(self, bucket: Size) -> [u32] {
  @low_bits[@bounds[bucket]..@bounds[bucket + 1]]
}

// Calls `check` for each two of the same fingerprint in these buckets, with the pieces that they're
// in, which may be the same.
pub fn each_match<E>(
  pieces: [Fingerprints],
  buckets: [Size],
  check: fn(Fingerprint, Size, Size) fails E,
) {
  var all = List<u32>(), ends = List<Size>(), seen = List<u64>()
  for bucket in buckets {
    all.clear()
    ends.clear()
    for piece in pieces {
      part = piece.bucket(bucket)
      all.extend(part)
      ends.push(all.size)
      piece.low_bits.prefetch(Int(piece.bounds[bucket + 1]) + 16)
    }

    for later in find_suspects(all, edit seen) {
      var from: Size = 0
      while all[from..later].find(all[later]) is some(offset) {
        from += offset + 1
        (first, second) =
          (ends.partition_point(end => end < from), ends.partition_point(end => end <= later))
        check((bucket << 32) | Int(all[later]), first, second)
      }
    }
  }
}

// Returns the position of each number that's the same as an earlier one, and of a very few others.
// `seen` is scratch space, for a Bloom filter.
simd fn find_suspects(numbers: [u32], edit seen: List<u64>) -> List<Size> {
  seen.clear()
  seen.grow_to(1 << numbers.size.bit_width(), 0)
  edit words = seen[..]
  var suspects = List<Size>()
  for at, number in numbers {
    edit word = words[Int(number) & (words.size - 1)]
    bits = (u64(1) << Int(number >> 26))
      | (u64(1) << Int((number >> 20) & 63))
      | (u64(1) << Int((number >> 14) & 63))
    if (word & bits) == bits { suspects.push(at) }
    word |= bits
  }

  suspects
}
