// Finds names that may be repeated among the pieces of a plan, in four bytes for each name.
//
// A fingerprint has 40 bits. Its top eight choose a bucket, so they needn't be stored. Among a few
// million names, one or two pairs will share a fingerprint by chance.
import ./grid { Grid, Span }

pub const bucket_count = 256

pub type Fingerprint = Int where 0 <= it < bucket_count << 32

// `seed` is random, so that nobody can write a plan whose names share their fingerprints.
pub inline fn fingerprint(grid: Grid, name: Span, seed: u64) -> Fingerprint {
  var hash = mix(grid.head(name), seed, u64(name.size())), start = name.start + 16
  while start < name.end {
    hash = mix(grid.head(Span { start, end: name.end }), seed, hash)
    start += 16
  }

  Int((hash *% 0x9e37_79b9_7f4a_7c15) >> 24)
}

inline fn mix(words: (u64, u64), seed: u64, hash: u64) -> u64 {
  (a, b) = (words.0 ^ seed, words.1 ^ seed.rotate_left(29) ^ hash.swap_bytes())
  (a *% b) ^ a.mul_high(b)
}

// The fingerprints of one piece, by bucket.
pub type Fingerprints { low_bits: List<u32>, bounds: [u32; bucket_count + 1] }

pub fn Fingerprints.of(all: [Fingerprint]) -> Fingerprints {
  var bounds = [u32(0); bucket_count + 1]
  for each_one in all { bounds[(each_one >> 32) + 1] += 1 }
  for bucket in 0..bucket_count { bounds[bucket + 1] += bounds[bucket] }

  var low_bits = List.filled(all.size, u32(0)), next = copy bounds
  for each_one in all {
    edit at = next[each_one >> 32]
    low_bits[at] = u32.wrap(each_one)
    at += 1
  }

  Fingerprints { low_bits, bounds }
}

inline fn Fingerprints.bucket(self, bucket: Size) -> [u32] {
  @low_bits[@bounds[bucket]..@bounds[bucket + 1]]
}

// Calls `check` for each two of the same fingerprint in these buckets, with the pieces that they're
// in, which may be the same.
pub fn each_match<E>(
  pieces: [Fingerprints],
  buckets: [Size],
  check: fn(Fingerprint, Size, Size) fails E,
) {
  // Few fingerprints share their last bits with another. So one pass finds those few, with a bit
  // for each ending, and a second pass looks for just them.
  var seen = List<u64>(), wanted = List<u64>(), earlier = Map<u32, List<Size>>()
  for bucket in buckets {
    size = pieces.sum(piece => piece.bucket(bucket).size)
    word_count = 1 << size.bit_width()
    seen.clear()
    seen.grow_to(word_count, 0)
    wanted.clear()
    wanted.grow_to(word_count, 0)
    earlier.clear()

    for piece in pieces {
      for low in piece.bucket(bucket) {
        (word, bits) = probe(low, word_count)
        if (seen[word] & bits) == bits { wanted[word] |= bits }
        seen[word] |= bits
      }
    }

    for index, piece in pieces {
      for low in piece.bucket(bucket) {
        (word, bits) = probe(low, word_count)
        if (wanted[word] & bits) != bits { continue }
        edit holders = earlier.get_or_insert(low, [])
        for holder in holders { check((bucket << 32) | Int(low), holder, index) }
        holders.push(index)
      }
    }
  }
}

inline fn probe(low: u32, word_count: Int) -> (Size, u64) {
  (Int(low) & (word_count - 1), (u64(1) << Int(low >> 26)) | (u64(1) << Int((low >> 20) & 63)))
}
