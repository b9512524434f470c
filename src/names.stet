// What a game's players are called, so that a guess can't be made about the wrong one.
import unicode

// The page calls the viewer "You", and their ruler "Yours".
const viewers_names: List<Text> = ["You", "Yours"]

// Takes each seat's name as it was typed, and numbers any that looks like an earlier one.
pub fn told_apart(typed: [Text]) -> List<Text> {
  claim result.size == typed.size and are_told_apart(result)

  var shown = List<Text>(), taken = viewers_names.map(name => look(name))
  for seat, typed_name in typed {
    // Every name so far is taken, so one that isn't differs from them all.
    invariant shown.size == seat and are_told_apart(shown)
    invariant taken.has(look("You")) and taken.has(look("Yours"))
    invariant every earlier in shown { taken.has(look(earlier)) }

    name = tidied(typed_name)
    var numbered = copy name, number = 1
    while taken.has(look(numbered)) {
      number += 1
      numbered = "{name} ({number})"
    }

    taken.push(look(numbered))
    shown.push(numbered)
  }

  shown
}

pub spec fn are_told_apart(shown: [Text]) -> Bool {
  every seat, name in shown {
    look(name) != look("You")
      and look(name) != look("Yours")
      and every earlier in 0..seat { look(shown[earlier]) != look(name) }
  }
}

// An override of the text's direction would also turn round the rest of any sentence that it's in.
fn tidied(name: Str) -> Text {
  spaced = unicode.words(name).join(" ")
  plain = without(spaced, char => {
    unicode.category(char) is :control or char is '\u{202a}'..='\u{202e}' | '\u{2066}'..='\u{2069}'
  })

  if look(plain).is_empty() { "Someone" } else { plain }
}

// Two names have the same look if they differ only in case, spacing, invisible characters, or which
// form of a letter was typed.
fn look(name: Str) -> Text {
  visible = without(unicode.nfkc(name), unicode.is_default_ignorable)
  unicode.name_key(unicode.words(visible).join(" "))
}

fn without(name: Str, is_dropped: fn(Char) -> Bool) -> Text {
  var kept = ""
  for char in name.chars {
    if not is_dropped(char) { kept.push_char(char) }
  }

  kept
}
