// The first screen, with a person's own games.
import ../../share/codes
import ../../src/games
import ./layout { Layout }
import ../../src/lobby

view HomeScreen() at "/" in Layout {
  live mine = await Server.games.mine()

  <header>
    <h1>"Your games"</h1>
    <button class="primary" on.click={_ = await Server.lobby.create(:lantern_head)}>
      "Host a game"
    </button>
    <button on.click={Server.sign_out("/")}>"Sign out"</button>
  </header>
  <ul class="list">
    for listed in @mine { <li>{codes.spaced(listed.code)}</li> }
  </ul>
}
