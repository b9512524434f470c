// The first screen, with a person's own games and the ways into a new one.
import widgets/relative_time { RelativeTime }
import ../../share/coast { Coast }
import ../../share/limits { rounds }
import ../../share/rulers { Ruler }
import ../../src/games { ListedGame }
import ./countdown { Countdown }
import ./cover
import ./figures { Fraction }
import ./layout { Shell }
import ./new_game { CodeForm, HostForm }
import ./past_games { PastGames }
import ./scenery { Scenery }
import ./wording

view HomeScreen() at "/" in Shell {
  live mine = await Server.games.mine()
  live current = @mine.filter(it => not it.stage.is_over).sorted_by(it => not it.waits_for_me)
  live past = @mine.filter(it => it.stage.is_over)

  <main class="flow">
    <hgroup>
      <h1>"Your games"</h1>
      if @current.is_empty() {
        <p>"You have none under way. Host one, or join a friend's."</p>
      }
    </hgroup>
    if not @current.is_empty() {
      <ul class="current">
        for listed in @current { <li><GameCard listed={listed}/></li> }
      </ul>
    }
    <div class="new-game"><HostForm/><CodeForm/></div>
    if not @past.is_empty() { <PastGames past={@past}/> }
  </main>
}

view GameCard(listed: ListedGame) {
  <a class="card game" class.waiting={listed.waits_for_me} href="/games/{listed.code}">
    <span class="picture"><Scenery shape={listed.coast}/></span>
    <span class="about">
      <strong>
        if listed.rivals.is_empty() {
          "Just you so far"
        } else {
          "With {wording.listed(listed.rivals)}"
        }
      </strong>
      <small class="muted">
        "{listed.shore.title} · "
        <RelativeTime at={listed.changed_at} is_past={true}/>
      </small>
      if listed.my_ruler is some(own) { <RulerLine ruler={own} shape={listed.coast}/> }
      <span class="badge" class.primary={listed.waits_for_me}>{progress(listed)}</span>
      if listed.my_deadline is some(deadline) { <Countdown deadline={deadline}/> }
    </span>
  </a>
}

// Cover hides all of this, since the average or the place would give the ruler away too.
view RulerLine(ruler: Ruler, shape: Coast) {
  if cover.is_on {
    <small class="own-ruler muted">"Your ruler is covered up"</small>
    return
  }

  <small class="own-ruler">
    <b class="ruler-{ruler.stride}">{ruler.title()}</b>
    " · "
    <span>"average " <Fraction twelfths={ruler.average_twelfths(shape)}/></span>
    " · "
    <span>{wording.place(ruler.place(shape))}</span>
  </small>
}

fn progress(listed: ListedGame) -> Text {
  if listed.have_forfeited { return "Forfeited" }
  match (listed.stage, listed.waits_for_me) {
    (:gathering, _) => "Not started"
    (:shaping, true) => "Your turn, round {listed.round} of {rounds}"
    (:shaping, false) => "Round {listed.round} of {rounds}"
    (_, true) => "Time to guess"
    (_, false) => "Waiting for guesses"
  }
}
