// What a player scores. The spec leaves these amounts open (see NOTES.md).

pub const for_beating_a_rival = 2
pub const for_matching_a_rival = 1
pub const for_a_right_guess = 3
