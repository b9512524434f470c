// Reading back what the server shows someone of a game.
import server/scenarios { TestClient }
import ../../share/rulers { Ruler }
import ../board { Board }
import ../game { Player }

pub fn board_of(viewer: TestClient, code: Str) -> Board { viewer.send(Server.board.show(code)) }

pub fn ruler_of(player: TestClient, code: Str) -> Ruler {
  board_of(player, code).my_hand?.ruler else never
}

pub fn players_in(viewer: TestClient, code: Str) -> List<Player> {
  board_of(viewer, code).seats.map(it => it.player)
}

pub fn seat_names(viewer: TestClient, code: Str) -> List<Text> {
  board_of(viewer, code).seats.map(it => it.name)
}

// A letter for each move: S for a stand-in's, and p for a player's own.
pub fn movers(viewer: TestClient, code: Str) -> Text {
  board_of(viewer, code).moves.map(it => if it.is_by_stand_in { "S" } else { "p" }).join("")
}

// The names of those who have forfeited, in the order of their seats.
pub fn forfeits(viewer: TestClient, code: Str) -> Text {
  board_of(viewer, code).seats.filter(it => it.has_forfeited).map(it => it.name).join(" ")
}
