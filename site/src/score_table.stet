// Who held which ruler, who guessed what, and the points.
import avatar { Avatar }
import fields
import icons { Icon }
import extra/data_table
import ../../share/limits { Seat }
import ../../share/rulers { Ruler }
import ../../src/board { Board }
import ./figures { Average }
import ./wording

data ScoreRow {
  seat: Seat,
  name: Text,
  ruler: Ruler,
  average: Int,
  wiggle_points: Int,
  guess_points: Int,
  total: Int,
}

ScoreRow is fields.Fields

fn score_row(shown: Board, seat: Seat) -> ScoreRow {
  (ruler, score) = (shown.standings[seat].hand.ruler, shown.standings[seat].score)
  ScoreRow {
    seat,
    name: wording.subject(shown, seat),
    ruler,
    average: ruler.average_twelfths(shown.coast),
    wiggle_points: score.wiggle_points,
    guess_points: score.guess_points,
    total: score.total,
  }
}

pub view ScoreTable(shown: Board) {
  live rows = List
    .filled_by(shown.standings.size, seat => score_row(shown, Seat(seat)))
    .sorted_by(row => shown.seats[row.seat].has_forfeited)
  live columns = [
    data_table.column("name", "Player"),
    data_table.column("total", "Total", numeric: true),
    data_table.column("ruler", "Ruler"),
    data_table.column("average", "Average wiggle", numeric: true),
    data_table.column("wiggle_points", "Wiggle points", numeric: true),
    data_table.column("guess_points", "Guess points", numeric: true),
    data_table.column("guesses", "Guesses", has_data: false),
  ]
  live table = data_table.table(@rows, row => "{row.seat}", @columns, default_sort: "-total")

  <data_table.Table table={@table} label="Scores">
    view cell(row, field) {
      match field {
        "name" => <PlayerName shown={shown} seat={row.seat}/>
        "ruler" => <span class="held ruler-{row.ruler.stride}">{row.ruler.title()}</span>
        "average" => <Average twelfths={row.average}/>
        "guesses" => <GuessList shown={shown} seat={row.seat}/>
        "total" => <strong class="total">{row.total}</strong>
        else => "{@table.cell_text(row, field)}"
      }
    }
  </data_table.Table>
}

view PlayerName(shown: Board, seat: Seat) {
  <span class="player">
    <Avatar name={shown.seats[seat].name}/>
    <strong class="name">{wording.subject(shown, seat)}</strong>
    if shown.standings[seat].is_winner {
      <span class="badge warning"><Icon name={icons.trophy}/>"Winner"</span>
    }
    if shown.seats[seat].has_forfeited { <span class="badge">"Forfeited"</span> }
  </span>
}

view GuessList(shown: Board, seat: Seat) {
  <span class="guesses">
    if shown.seats[seat].has_forfeited { <span class="muted">"Stand-in:"</span> }
    for rival, guess in shown.standings[seat].hand.guesses key rival {
      ruler = guess else continue
      is_right = ruler == shown.standings[rival].hand.ruler
      <span class="guess" class.right={is_right}>
        <Icon name={if is_right { icons.check } else { icons.x }}/>
        <span class="sr-only">
          if is_right { "Right: " } else { "Wrong: " }
        </span>
        <span class="name">"{wording.subject(shown, Seat(rival))}: R{ruler.stride}"</span>
      </span>
    }
  </span>
}
