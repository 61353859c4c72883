// Chance inside a transaction, which can't use the Random port. It all comes from new ids, since
// nobody can guess those.
import random { Rng }
import sha256
import server/backend { Tx }

// With no vowels a code can't spell a word, and no two of these are easily confused.
const code_letters = "BCDFGHJKMNPQRSTVWXZ23456789"
const code_length = 6

pub fn new_code(edit tx: Tx) -> Text {
  var code = ""
  for byte in sha256.sha256(tx.new_id())[..code_length] {
    code.push(code_letters[Int(byte) % code_letters.size])
  }

  code
}

pub fn new_rng(edit tx: Tx) -> Rng { random.new(sha256.sha256(tx.new_id()).load_le64(0)) }
