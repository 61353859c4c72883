// Who may see and do what. The booths are private to State, so queries and mutations get them from
// these functions, and don't test the caller themselves.
part of state

// Saves a new booth, and returns its code.
pub fn State.add_booth(edit self, edit tx: Tx, take booth: Booth) -> Text {
  var code = chance.new_code(edit tx)
  while @booths.has(code) { code = chance.new_code(edit tx) }
  @booths.insert(code, booth)
  code
}
