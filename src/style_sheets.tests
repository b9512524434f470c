// Each view's style sheet has its own copy of the media query for large text, since not every
// browser lets a query be named. This holds the copies to the one in style.css.
const main_sheet: Str = embed "../site/style.css"
const files = embed "../site/src/"

const label = "For large text on a phone"

// The media queries in a sheet that are meant for large text. Each follows a comment that begins
// with the label, but one that lacks it is still known by any of the usual query's widths.
fn large_text_queries(sheet: Str, usual: Str) -> List<Text> {
  var queries = List<Text>(), is_labeled = false
  for line in sheet.lines() {
    if line.contains(label) { is_labeled = true }
    if not line.contains("@media") { continue }
    if is_labeled or widths_in(line).any(width => widths_in(usual).has(width)) {
      queries.push(line.trim())
    }

    is_labeled = false
  }

  queries
}

fn widths_in(query: Str) -> List<Text> {
  query
    .replace("(", " ")
    .replace(")", " ")
    .words()
    .list()
    .filter(word => word[0].is_digit())
    .map(word => Text(word))
}

test "every style sheet has the same query for large text as style.css" {
  [usual] = large_text_queries(main_sheet, "") else never
  var copies = 0
  for (name, contents) in files {
    if not name.ends_with(".css") { continue }
    for query in large_text_queries(contents.utf8() else never, usual) {
      expect "{name}: {query}" == "{name}: {usual}"
      copies += 1
    }
  }

  expect copies > 0
}
