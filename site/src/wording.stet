// The sentences that say how a game stands.
import ../../src/board { Board }

pub fn headline(shown: Board) -> Text {
  match shown.stage {
    :gathering => "{host_name(shown)}'s game"
    :called_off => "This game was called off"
    else => "This game has started"
  }
}

pub fn host_name(shown: Board) -> Text { shown.seats.first_where(it => it.is_host)?.name else "" }
