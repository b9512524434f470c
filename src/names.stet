// What a game's players are called, so that a guess can't be made about the wrong one.
import unicode

// The page calls the viewer "You", and their ruler "Yours".
const viewers_names: List<Text> = ["You", "Yours"]

// Takes each seat's name as it was typed, and numbers any that looks like an earlier one.
pub fn told_apart(typed: [Text]) -> List<Text> {
  claim result.size == typed.size and are_told_apart(result)

  var shown = List<Text>(), taken = viewers_names.map(name => look(name))
  for seat, typed_name in typed {
    // Every name so far is taken, so one that isn't differs from them all.
    invariant shown.size == seat and are_told_apart(shown)
    invariant taken.has(look("You")) and taken.has(look("Yours"))
    invariant every earlier in shown { taken.has(look(earlier)) }

    name = tidied(typed_name)
    var numbered = copy name, number = 1
    while taken.has(look(numbered)) {
      number += 1
      numbered = "{name} ({number})"
    }

    taken.push(look(numbered))
    shown.push(numbered)
  }

  shown
}

pub spec fn are_told_apart(shown: [Text]) -> Bool {
  every seat, name in shown {
    look(name) != look("You")
      and look(name) != look("Yours")
      and every earlier in 0..seat { look(shown[earlier]) != look(name) }
  }
}

// Leaves out what may not be drawn, apart from single spaces and what shapes its neighbors.
fn tidied(name: Str) -> Text {
  words = unicode.words(name).map(word => keeping(word, char => is_drawn(char) or is_shaping(char)))
  plain = words.filter(word => not word.is_empty()).join(" ")
  if look(plain).is_empty() { "Someone" } else { plain }
}

// Two names have the same look if what's drawn differs only in case, or in which form of a letter
// was typed. Spaces don't count, since an invisible character may or may not leave a gap.
fn look(name: Str) -> Text { unicode.name_key(keeping(unicode.nfkc(name), is_drawn)) }

// Fonts differ, so this trusts only what Unicode calls a letter, an accent, a number, punctuation
// or a symbol, and doesn't mean to be invisible.
fn is_drawn(char: Char) -> Bool {
  unicode.is_printable(char) and not unicode.is_default_ignorable(char) and not is_blank(char)
}

// Unicode calls these printable, though their picture is empty.
table is_blank(char: Char) -> Bool {
  ' '                       => true
  '\u{2800}'                => true  // the Braille blank
  '\u{303f}'                => true  // the ideographic half fill space
  '\u{fffc}'                => true  // the place of an object
  '\u{13441}'..='\u{13442}' => true  // the Egyptian blanks
  '\u{16fe4}'               => true  // the Khitan filler
  '\u{1d159}'               => true  // the null notehead
  else                      => false
}

// Such as the joiner in an emoji or a Persian word. An invisible letter isn't one, and nor is what
// sets the direction of text. They could turn round a name, or the rest of a sentence that it's in.
fn is_shaping(char: Char) -> Bool {
  unicode.is_default_ignorable(char)
    and not unicode.is_letter(char)
    and char is not '\u{61c}' | '\u{200e}' | '\u{200f}' | '\u{202a}'..='\u{202e}'
      | '\u{2066}'..='\u{2069}'
}

fn keeping(name: Str, is_kept: fn(Char) -> Bool) -> Text {
  var kept = ""
  for char in name.chars {
    if is_kept(char) { kept.push_char(char) }
  }

  kept
}
