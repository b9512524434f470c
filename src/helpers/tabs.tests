// Opening a game's page, and reading back what a tab shows.
import test_tabs { BrowserTab, css, role }
import server/scenarios { TestClient }

pub fn open_game(person: TestClient, code: Str) -> BrowserTab { person.open_tab("/games/{code}") }

// Each point's distance on the chart, as in "2 6 5 …".
pub fn markers(tab: BrowserTab) -> Text { tab.texts(css(".marker")).join(" ") }

// The cells of a table's column, where the first is number 1.
pub fn column(tab: BrowserTab, number: Int) -> List<Text> {
  tab.texts(css("tbody tr > :nth-child({number})"))
}

pub fn timers(tab: BrowserTab) -> List<Text> { tab.texts(role(:timer)) }

pub fn ruler_lines(tab: BrowserTab) -> List<Text> { tab.texts(css(".game .own-ruler")) }

// The names that have "Forfeited" by them.
pub fn shown_as_forfeited(tab: BrowserTab) -> List<Text> {
  tab.texts(css(".who"))
    .filter_map(it => it.strip_suffix("Forfeited").map(name => Text(name.trim())))
}
