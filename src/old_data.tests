// The folder before_clocks/ is a store that the last build without clocks saved. Ann and Bo have
// finished one game in it, and are three moves into another.
import test_tabs { css }
import server/scenarios { TestClient, anonymous, as_user, wait }
import ./account
import ./main { play_on_files }
import ./helpers/boards { board_of }
import ./helpers/moves { out, take_turn }
import ./helpers/people { reset_password }
import ./helpers/tabs { column, open_game }

with scenarios, test_tabs

const store_files = embed "before_clocks/"

// A test can't check a password that a real server hashed.
fn signed_in(name: Str) -> TestClient {
  reset_password(anonymous(), name)
  sign_in = Server.account.sign_in("{name}@example.com", "another-password")
  as_user(name).with_login(anonymous().post_call(sign_in))
}

test "an older game goes on with no clock and offers Resign, and a finished one keeps its scores" {
  play_on_files(store_files, () => {
    (ann, bo, code) = (signed_in("ann"), signed_in("bo"), "UKDWFCY9")
    wait(49h)
    shown = board_of(ann, code)
    expect shown.pace is :no_clock and shown.deadline is none and shown.moves.size == 3
    take_turn([ann, bo], code, out(7))
    tab = open_game(bo, code)
    expect tab.count(css(".move")) == 4 and tab.is_visible("Resign")

    expect column(open_game(ann, "KNGBGGU5"), 2) == ["5", "3"]
  })
}
