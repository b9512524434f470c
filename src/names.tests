// Each of these leaves a name looking much as it did.
type Disguise =
  | capitals
  | space_before
  | space_after
  | wide_spaces
  | soft_hyphen
  | joiner
  | loose_accents

fn disguised(name: Str, disguises: [Disguise]) -> Text {
  var typed = Text(name)
  for disguise in disguises {
    typed = match disguise {
      :capitals => unicode.upper(typed)
      :space_before => " {typed}"
      :space_after => "{typed}\t"
      :wide_spaces => typed.replace(" ", " \u{a0}")
      :soft_hyphen => "\u{ad}{typed}"
      :joiner => "{typed}\u{2060}"
      :loose_accents => unicode.nfd(typed)
    }
  }

  typed
}

const samples: List<Text> = ["Zoë Li", "Zoe Li", "Zoë Li (2)", "Zoë Li (3)", "You", "Yours", "李明"]

type Sample = Int where 0 <= it < samples.size

test "two names have the same look only if one is the other in disguise" (
  first: Sample,
  second: Sample,
  disguises: List<Disguise>,
) {
  expect (look(disguised(samples[first], disguises)) == look(samples[second])) == (first == second)
}

test "a name is shown as it was typed, unless it looks like an earlier one" {
  typed: List<Text> = ["Zoë Li", "Zoe Li", "می\u{200c}نا", "👩\u{200d}🚀"]
  expect told_apart(typed) == typed
}

test "any text can be a name, and a later seat never renames an earlier one" (
  typed: List<Text>,
  last: Text,
) {
  expect told_apart(typed + [last])[..typed.size] == told_apart(typed)
}
