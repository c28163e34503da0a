// The ids of mosaics and editions, which customers see. Each has 14 hex digits of a time, so that
// lists are oldest first, and then 18 random ones.
//
// `tx.new_id()` has the same form, but would tell a customer about other customers' editions. It
// counts up whenever the clock hasn't moved on, and shows how long a repair waited behind theirs.
import codec

pub fn new(asked_at: Moment) -> Text { asked_at.micros().hex(14) + codec.hex(Random.bytes(9)) }

// An edition has at most one repair, so they can share their random digits if its time is later.
pub fn for_repair(original: Str, withdrawn_at: Moment) -> Text {
  began = original[..14].parse_digits(16) else panic("an id begins with a time")
  max(withdrawn_at.micros(), Int(began) + 1).hex(14) + original[14..]
}

test "a repair's id sorts after its original's, even if the clock stood still or went back" {
  asked_at = Clock.now()
  original = new(asked_at)
  repair = for_repair(original, asked_at + each(-1h, 0s, 1h))
  expect original < repair and repair.size == 32
}
