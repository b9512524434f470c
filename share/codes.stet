// A game's code, which is both its address and its invitation.

// There's no 0, 1, I, L or O, since a code may be read out across a room.
pub const alphabet = "23456789ABCDEFGHJKMNPQRSTUVWXYZ"
pub const code_size = 8

// Splits a code in two, so that it's easier to read.
pub fn spaced(code: Str) -> Text {
  half = code.first_bytes(code_size / 2)
  "{half} {code[half.size..]}"
}

// Reads a code as someone typed it, or from a link that they pasted.
pub fn read(typed: Str) -> Text {
  (whole, after_slash) = typed.cut_last('/')
  (after_slash else whole).trim().upper_ascii().replace(" ", "").replace("-", "")
}

expect read(each(" kxmp 7r4d ", "KXMP-7R4D", "https://example.com/games/KXMP7R4D")) == "KXMP7R4D"
expect spaced("KXMP7R4D") == "KXMP 7R4D"
