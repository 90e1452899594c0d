// A checksum at the end of each of the store's own records, so that damage to one is noticed.
//
// A record only opens with the key that sealed it, so one that's in the wrong place counts as
// damaged too.
import xxh

pub const size = 8

pub fn close(key: u64, take body: List<u8>) -> List<u8> {
  sum = xxh.xxh64(body, key)
  body.put_le64(sum)
  body
}

pub fn open(key: u64, record: [u8]) -> [u8]? {
  sum = try record.le64(record.size - size)
  body = record[..record.size - size]
  if xxh.xxh64(body, key) == sum { body } else { none }
}

test "a sealed record opens only whole, and with its key" (body: List<u8>, place: u8, flip: u8) {
  var record = close(1, body)
  expect open(1, record) is some(opened) and opened == body
  expect open(2, record) is none
  expect open(1, record[..Int(place) % record.size]) is none
  record[Int(place) % record.size] ^= flip
  expect (open(1, record) is none) == (flip != 0)
}
