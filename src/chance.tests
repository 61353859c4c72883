import server/saved_state

// Each count should be near 1,000, and 160 is five standard deviations.
test "every letter is as likely in every place, even among codes that are drawn together" {
  var tx = saved_state.fake_tx("ann", Moment.epoch())
  codes = List.filled_by(27_000, _ => new_code(edit tx))
  expect Set.of(codes).size == codes.size and codes.all(code => code.size == 10)
  for place in 0..10 {
    for letter in "BCDFGHJKMNPQRSTVWXZ23456789".bytes {
      expect 840 <= codes.count(code => code[place] == letter) <= 1160
    }
  }
}
