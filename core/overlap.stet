// Counts the characters that two tokens could have in common, in order, without aligning them. It's
// the bit-vector method for a longest common subsequence, which takes 64 characters at a time.

import ./scan { Id }

// Longer tokens aren't counted. The count takes quadratic time, and an alignment within `reach`
// doesn't.
const longest_token = 256

// Never returns less than the two tokens have in common. It may return more, since different
// characters can share a slot.
pub fn at_most(before: [Id], after: [Id]) -> Size {
  if max(before.size, after.size) > longest_token { return min(before.size, after.size) }

  var count = 0, carries = [u8(0); longest_token]
  for chunk in before.chunks(64) {
    var places = [u64(0); 64]
    for at, id in chunk { places[id % 64] |= u64(1) << at }

    // A bit is clear if that character of the chunk adds one to what's in common so far.
    var unmatched = ~u64(0)
    for at, id in after {
      matches = unmatched & places[id % 64]
      sum = unmatched +% matches +% u64(carries[at])
      carries[at] = u8((matches | (unmatched & ~sum)) >> 63)
      unmatched = sum | (unmatched & ~matches)
    }

    count += (~unmatched).count_ones()
  }

  count
}
