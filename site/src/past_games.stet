// A person's record, and the games that are over.
import fields
import extra/data_table
import widgets/relative_time { RelativeTime }
import ../../src/games { ListedGame }
import ./wording

data PastRow { code: Text, shore: Text, rivals: Text, result: Text, points: Int?, ended_at: Moment }

PastRow is fields.Fields

fn past_row(listed: ListedGame) -> PastRow {
  PastRow {
    code: listed.code,
    shore: listed.shore.title,
    rivals: wording.listed(listed.rivals),
    result: match listed.outcome {
      some(_) if listed.have_forfeited => "Forfeited"
      some(outcome) => if outcome.is_winner { "Won" } else { "Lost" }
      none => "Called off"
    },
    points: listed.outcome?.points,
    ended_at: listed.changed_at,
  }
}

pub view PastGames(past: [ListedGame]) {
  live rows = past.map(past_row)
  live columns = [
    data_table.column("shore", "Shore"),
    data_table.column("rivals", "Against"),
    data_table.column("result", "Result"),
    data_table.column("points", "Points", numeric: true),
    data_table.column("ended_at", "Ended"),
  ]
  live table = data_table.table(@rows, row => row.code, @columns)

  <section>
    <h2>"Past games"</h2>
    <Record finished={past.filter(it => it.outcome is not none)}/>
    <data_table.Table table={@table} label="Past games">
      view cell(row, field) {
        match field {
          "shore" => <a class="row-link" href="/games/{row.code}">{row.shore}</a>
          "result" => <span class="badge" class.success={row.result == "Won"}>{row.result}</span>
          "ended_at" => <RelativeTime at={row.ended_at} is_past={true}/>
          else => "{@table.cell_text(row, field)}"
        }
      }
    </data_table.Table>

    // This goes by the usual page, and not the chosen one, so that the chooser can't remove itself.
    if past.size > data_table.Query {}.page_size { <data_table.Footer table={@table}/> }
  </section>
}

view Record(finished: [ListedGame]) {
  live outcomes = finished.filter_map(it => it.outcome)
  live rulers_to_guess = finished.filter(it => not it.have_forfeited).sum(it => it.rivals.size)

  <dl class="stats">
    <div><dt>"Finished"</dt><dd>{finished.size}</dd></div>
    <div><dt>"Won"</dt><dd>{@outcomes.count(it => it.is_winner)}</dd></div>
    <div>
      <dt>"Rulers guessed"</dt>
      <dd>"{@outcomes.sum(it => it.right_guesses)} of {@rulers_to_guess}"</dd>
    </div>
  </dl>
}
