// How far a game has got. It's under way from its start until it's over.

pub table Stage | is_under_way: Bool | is_over: Bool {
  gathering     | false              | false
  shaping       | true               | false
  guessing      | true               | false
  finished      | false              | true
  called_off    | false              | true
}
