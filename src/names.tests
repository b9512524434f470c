// Each of these leaves a name looking much as it did.
type Disguise =
  | capitals
  | space_before
  | space_after
  | wide_spaces
  | soft_hyphen
  | joiner
  | loose_accents

fn disguised(name: Str, disguises: [Disguise]) -> Text {
  var typed = Text(name)
  for disguise in disguises {
    typed = match disguise {
      :capitals => unicode.upper(typed)
      :space_before => " {typed}"
      :space_after => "{typed}\t"
      :wide_spaces => typed.replace(" ", " \u{a0}")
      :soft_hyphen => "\u{ad}{typed}"
      :joiner => "{typed}\u{2060}"
      :loose_accents => unicode.nfd(typed)
    }
  }

  typed
}

const samples: List<Text> = ["Zoë Li", "Zoe Li", "Zoë Li (2)", "Zoë Li (3)", "You", "Yours", "李明"]

type Sample = Int where 0 <= it < samples.size

test "two names have the same look only if one is the other in disguise" (
  first: Sample,
  second: Sample,
  disguises: List<Disguise>,
) {
  expect (look(disguised(samples[first], disguises)) == look(samples[second])) == (first == second)
}

test "a name is shown as it was typed, unless it looks like an earlier one" {
  typed: List<Text> = ["Zoë Li", "Zoe Li", "می\u{200c}نا", "👩\u{200d}🚀"]
  expect told_apart(typed) == typed
}

test "any text can be a name, and a later seat never renames an earlier one" (
  typed: List<Text>,
  last: Text,
) {
  expect told_apart(typed + [last])[..typed.size] == told_apart(typed)
}

// The first and last character of each run of those that Unicode gives no picture.
fn undrawn_characters() -> List<Char> {
  ["Other", "Separator", "Default_Ignorable_Code_Point"]
    .flat_map(name => unicode.property_ranges(name) else never)
    .filter_map(code => Char.of(u32(code)))
}

test "no character that lacks a picture makes a name different, wherever it is" {
  for char in undrawn_characters() {
    typed: List<Text> = ["Sam Li", "Sam{char}Li", "{char}S{char}am Li{char}", "Yo{char}u", "{char}"]
    shown = told_apart(typed)
    expect shown[1].ends_with(" (2)") and shown[2].ends_with(" (3)") and shown[3].ends_with(" (2)")
    expect shown[4] == "Someone"
  }
}

// After a right-to-left mark, "2 1" is drawn as "1 2".
test "nothing invisible is left in a name that could change the order that it's drawn in" {
  ends = unicode.property_ranges("Bidi_Control") else never
  for range in ends.chunks(2) {
    for code in range[0]..=range[1] {
      expect told_apart(["Sam {Char(u32(code))}2 1"]) == ["Sam 2 1"]
    }
  }
}

test "a letter or a symbol whose picture is empty counts for nothing" {
  blank = each(
    '\u{3164}',
    '\u{2800}',
    '\u{303f}',
    '\u{fffc}',
    '\u{13441}',
    '\u{13442}',
    '\u{16fe4}',
    '\u{1d159}',
  )
  expect told_apart(["Sam", "Sam{blank}", "{blank}"]) == ["Sam", "Sam (2)", "Someone"]
}

test "vowel signs, punctuation and symbols make names different, and the game's own words are names" {
  typed: List<Text> = [
    "राम",
    "रीम",
    "Sam",
    "Sam!",
    "★",
    "❤\u{fe0f}",
    "⠎⠁⠍",
    "Nobody",
    "Your stand-in",
  ]
  expect told_apart(typed) == typed
}
