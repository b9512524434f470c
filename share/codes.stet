// A game's code, which is both its address and its invitation.

// There's no 0, 1, I, L or O, since a code may be read out across a room.
pub const alphabet = "23456789ABCDEFGHJKMNPQRSTUVWXYZ"
pub const code_size = 8

// Splits a code in two, so that it's easier to read.
pub fn spaced(code: Str) -> Text {
  half = code.first_bytes(code_size / 2)
  "{half} {code[half.size..]}"
}

expect spaced("KXMP7R4D") == "KXMP 7R4D"
