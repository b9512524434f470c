import server/scenarios
import ./lobby
import ./main { play }
import ./helpers/boards { seat_names }
import ./helpers/people { joined, people_called }
import ./helpers/stages { gathered }

// Each of these leaves a name looking much as it did.
type Disguise =
  | capitals
  | space_before
  | space_after
  | wide_spaces
  | soft_hyphen
  | joiner
  | loose_accents

fn disguised(name: Str, disguises: [Disguise]) -> Text {
  var typed = Text(name)
  for disguise in disguises {
    typed = match disguise {
      :capitals => unicode.upper(typed)
      :space_before => " {typed}"
      :space_after => "{typed}\t"
      :wide_spaces => typed.replace(" ", " \u{a0}")
      :soft_hyphen => "\u{ad}{typed}"
      :joiner => "{typed}\u{2060}"
      :loose_accents => unicode.nfd(typed)
    }
  }

  typed
}

const samples: List<Text> = ["Zoë Li", "Zoe Li", "Zoë Li (2)", "Zoë Li (3)", "You", "Yours", "李明"]

type Sample = Int where 0 <= it < samples.size

test "two names have the same look only if one is the other in disguise" (
  first: Sample,
  second: Sample,
  disguises: List<Disguise>,
) {
  expect (look(disguised(samples[first], disguises)) == look(samples[second])) == (first == second)
}

test "a name is shown as it was typed, unless it looks like an earlier one" {
  typed: List<Text> = ["Zoë Li", "Zoe Li", "می\u{200c}نا", "👩\u{200d}🚀"]
  expect told_apart(typed) == typed
}

test "any text can be a name, and a later seat never renames an earlier one" (
  typed: List<Text>,
  last: Text,
) {
  expect told_apart(typed + [last])[..typed.size] == told_apart(typed)
}

// The first and last character of each run of those that Unicode gives no picture.
fn undrawn_characters() -> List<Char> {
  ["Other", "Separator", "Default_Ignorable_Code_Point"]
    .flat_map(name => unicode.property_ranges(name) else never)
    .filter_map(code => Char.of(u32(code)))
}

test "no character that lacks a picture makes a name different, wherever it is" {
  for char in undrawn_characters() {
    typed: List<Text> = ["Sam Li", "Sam{char}Li", "{char}S{char}am Li{char}", "Yo{char}u", "{char}"]
    shown = told_apart(typed)
    expect shown[1].ends_with(" (2)") and shown[2].ends_with(" (3)") and shown[3].ends_with(" (2)")
    expect shown[4] == "Someone"
  }
}

// After a right-to-left mark, "2 1" is drawn as "1 2".
test "nothing invisible is left in a name that could change the order that it's drawn in" {
  ends = unicode.property_ranges("Bidi_Control") else never
  for range in ends.chunks(2) {
    for code in range[0]..=range[1] {
      expect told_apart(["Sam {Char(u32(code))}2 1"]) == ["Sam 2 1"]
    }
  }
}

test "a letter or a symbol whose picture is empty counts for nothing" {
  blank = each(
    '\u{3164}',
    '\u{2800}',
    '\u{303f}',
    '\u{fffc}',
    '\u{13441}',
    '\u{13442}',
    '\u{16fe4}',
    '\u{1d159}',
  )
  expect told_apart(["Sam", "Sam{blank}", "{blank}"]) == ["Sam", "Sam (2)", "Someone"]
}

test "vowel signs, punctuation and symbols make names different, and the game's own words are names" {
  typed: List<Text> = [
    "राम",
    "रीम",
    "Sam",
    "Sam!",
    "★",
    "❤\u{fe0f}",
    "⠎⠁⠍",
    "Nobody",
    "Your stand-in",
  ]
  expect told_apart(typed) == typed
}

// ## On a game's screen

test "players who share a name can be told apart" with scenarios {
  play(() => {
    host = joined("Gull")
    code = gathered([host])
    host.send(Server.lobby.add_computer(code))
    expect seat_names(host, code) == ["Gull", "Gull (2)"]
  })
}

fn expect_names(typed: [Str], shown: List<Text>) {
  play(() => {
    people = people_called(typed)
    expect seat_names(people[0], gathered(people)) == shown
  })
}

test "names that differ only in spaces, case or invisible characters are numbered" with scenarios {
  expect_names(
    ["Sam Li", "Sam  Li ", "sam li", "Sam\u{ad} Li"],
    ["Sam Li", "Sam Li (2)", "sam li (3)", "Sam\u{ad} Li (4)"],
  )
}

test "a name that already has a number isn't given to someone else too" with scenarios {
  expect_names(["Sam (2)", "Sam", "Sam", "Sam (3)"], ["Sam (2)", "Sam", "Sam (3)", "Sam (3) (2)"])
}

test "no name passes for the viewer, shows as nothing or reads backward" with scenarios {
  expect_names(
    ["You", "yours", "\u{200e}", "\u{202e}maS"],
    ["You (2)", "yours (2)", "Someone", "maS"],
  )
}

test "characters that are drawn as nothing don't make a name different" with scenarios {
  expect_names(
    ["Sam", "Sam\u{fff9}", "Sam\u{fffc}", "You\u{fff9}"],
    ["Sam", "Sam (2)", "Sam (3)", "You (2)"],
  )
}

test "the Braille blank doesn't make a name different, and isn't a name by itself" with scenarios {
  expect_names(
    ["Sam", "Sam\u{2800}", "\u{2800}", "\u{fffc}"],
    ["Sam", "Sam (2)", "Someone", "Someone (2)"],
  )
}

test "accents, other alphabets and emoji show as they were typed" with scenarios {
  astronaut = "👩\u{200d}🚀"
  expect_names(["Zoë", "Zoe", "李明", astronaut], ["Zoë", "Zoe", "李明", astronaut])
}
