// What a game's players are called, so that a guess can't be made about the wrong one.
import unicode

// The page calls the viewer "You", and their ruler "Yours".
pub spec fn are_told_apart(shown: [Text]) -> Bool {
  every seat, name in shown {
    look(name) != look("You")
      and look(name) != look("Yours")
      and every earlier in 0..seat { look(shown[earlier]) != look(name) }
  }
}

// Two names have the same look if they differ only in case, spacing, invisible characters, or which
// form of a letter was typed.
fn look(name: Str) -> Text {
  visible = without(unicode.nfkc(name), unicode.is_default_ignorable)
  unicode.name_key(unicode.words(visible).join(" "))
}

fn without(name: Str, is_dropped: fn(Char) -> Bool) -> Text {
  var kept = ""
  for char in name.chars {
    if not is_dropped(char) { kept.push_char(char) }
  }

  kept
}
