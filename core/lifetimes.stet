// A histogram of how many sessions a label's freed blocks lived, as 24 counts of 16 bits. Bucket 0
// has the blocks that were freed in their own session. After that come 1, 2-3, 4-7 and so on, and
// the last bucket has everything from 2^22 up.

import ./header { Age, max_age }

pub const buckets = 24
pub const histogram_size = 2 * buckets

// The usual lifetime covers this many of every hundred freed blocks.
const usual_percent = 99

pub inline fn record(edit histogram: [u8], lifetime: Age) {
  require histogram.size == histogram_size

  at = 2 * min(lifetime.bit_width(), buckets - 1)
  if histogram.load_le16(at) == u16.max_value() { halve(edit histogram) }
  histogram.store_le16(at, histogram.load_le16(at) + 1)
}

// Makes room in a full bucket while keeping the proportions. It also lets old habits fade.
fn halve(edit histogram: [u8]) {
  for bucket in 0..buckets {
    histogram.store_le16(2 * bucket, count(histogram, bucket) / 2)
  }
}

pub fn count(histogram: [u8], bucket: Size) -> u16 {
  require histogram.size == histogram_size, bucket < buckets

  histogram.load_le16(2 * bucket)
}

pub fn total(histogram: [u8]) -> Int {
  require histogram.size == histogram_size

  var sum = 0
  for bucket in 0..buckets { sum += count(histogram, bucket) }
  sum
}

// The longest lifetime in the bucket that has the 99th percentile. It's 0 if nothing was freed yet.
pub fn usual(histogram: [u8]) -> Age {
  require histogram.size == histogram_size

  claim result < max_age / 2 or result == max_age

  all = total(histogram)
  var covered = 0
  for bucket in 0..buckets - 1 {
    covered += count(histogram, bucket)
    if covered * 100 >= all * usual_percent { return (1 << bucket) - 1 }
  }

  max_age
}
