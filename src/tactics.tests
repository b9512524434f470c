import ../share/shores { Shore }

// Two computer players, who hold these rulers, play all eight rounds.
fn self_play(shore: Shore, rulers: [Ruler], seed: Int) -> Game {
  var rng = random.new(seed)
  var saved = Game {
    ..Game("ann", shore, Moment.epoch()).with_player(:computer(:gull)),
    first_seat: 0,
  }

  while saved.turn() is some(seat) {
    saved = saved.after_push(
      choose_push(saved.coast, saved.moves.last(), rulers[seat], edit rng),
      Moment.epoch(),
    )
  }

  saved
}

test "a computer player helps its own ruler, and reads its rival far better than chance" {
  (own, theirs) = (each(Ruler.all), each(Ruler.all))
  if own == theirs { return }
  games = List.filled_by(40, seed => self_play(Shore.all[seed % 4], [own, theirs], seed))
  expect games.sum(it => history.gain_by(it.shore.coast(), it.history(), 0, own)) > 0
  expect games.count(it => choose_guesses(it, 0, own) == [none, theirs]) > 20
}
