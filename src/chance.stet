// Random numbers inside a transaction, which can't use the Random port.
import random { Rng }
import server/backend { Tx }

// An id ends in hex digits that can't be guessed, so those make the seed.
pub fn new_rng(edit tx: Tx) -> Rng {
  id = tx.new_id()
  random.new(id[id.size - 15..].parse_digits(16) else panic("an id is in hex"))
}
