// Chance inside a transaction, which can't use the Random port. It all comes from new ids, since
// nobody can guess those.
import random { Rng }
import sha256
import server/backend { Tx }

// With no vowels a code can't spell a word, and no two of these are easily confused.
const code_letters = "BCDFGHJKMNPQRSTVWXZ23456789"
const code_length = 10

pub fn new_code(edit tx: Tx) -> Text {
  claim result.size == 10

  // These are the digits of one large number, since a byte for each would favor some letters.
  var code = "", number = new_number(edit tx)
  base = u64(code_letters.size)
  for _ in 0..code_length {
    code.push(code_letters[Int(number % base)])
    number /= base
  }

  code
}

pub fn new_rng(edit tx: Tx) -> Rng { random.new(new_number(edit tx)) }

fn new_number(edit tx: Tx) -> u64 { sha256.sha256(tx.new_id()).load_le64(0) }
