// Random numbers that come from the organizer's secret.
//
// Each winner learns roughly when a moment was, so the generator has to be one whose output
// doesn't give away what comes next. This is HMAC-SHA-256 of a counter. Saved records replay only
// while it gives the same numbers.

import sha256

// Anything shorter could be guessed, and checked against the times of past wins.
pub const min_secret_size = 16

pub type Dice { keyed: sha256.Hmac, rolls: u64 = 0 }

// Dice with different purposes give unrelated numbers from the same secret.
pub fn Dice.new(secret: [u8], purpose: Str = "") -> Dice {
  require secret.size >= min_secret_size

  var keyed = sha256.Hmac.new(secret)
  keyed.add(purpose)
  Dice { keyed }
}

// Returns a number from 0 to `limit - 1`. It's the remainder of 127 random bits, and no plan needs
// a limit above 2^92, so the bias is less than 2^-35.
pub fn Dice.below(edit self, limit: i128) -> i128 {
  require limit > 0

  claim 0 <= result < limit

  var hmac = copy @keyed
  hmac.add(@rolls.be_bytes())
  @rolls += 1

  bytes = hmac.digest().to_send()
  var number = i128(bytes[0] & 0x7f)
  for byte in bytes[1..16] { number = number * 256 + byte }
  number % limit
}

pub fn Dice.shuffle<T>(edit self, edit items: [T]) {
  for at in 1..items.size { items.swap(at, Int(@below(at + 1))) }
}
