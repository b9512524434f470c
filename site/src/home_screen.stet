// The first screen, with a person's own games and the ways into a new one.
import ../../share/codes
import ../../src/games
import ./layout { Shell }
import ./new_game { CodeForm, HostForm }

view HomeScreen() at "/" in Shell {
  live mine = await Server.games.mine()

  <main class="flow">
    <h1>"Your games"</h1>
    <ul class="list">
      for listed in @mine {
        <li><a href="/games/{listed.code}">{codes.spaced(listed.code)}</a></li>
      }
    </ul>
    <div class="new-game"><HostForm/><CodeForm/></div>
  </main>
}
