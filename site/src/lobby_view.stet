// A game that hasn't started: who's in it, and how to invite more.
import avatar { Avatar }
import browser
import calls { Seen }
import icons { Icon }
import widgets/dialog
import widgets/toasts
import ../../share/codes
import ../../share/limits { max_players, min_players }
import ../../src/board { Board, Sitter }
import ../../src/lobby
import ./how_to_play { RuleSteps }
import ./scenery { Scenery }
import ./wording

pub view LobbyView(shown: Board) {
  <div class="lobby">
    <div class="card stack">
      <h2>"Players"</h2>
      <ul class="list" tabindex="-1">
        for seat, sitter in shown.seats key sitter.player {
          <SeatRow shown={shown} sitter={sitter} is_mine={seat == shown.my_seat}/>
        }
        for seat in shown.seats.size..max_players {
          <li class="free">
            <span class="empty-seat"></span>
            <div class="muted">"Free seat"</div>
            if seat == shown.seats.size and shown.actions.has(:arrange) {
              <button class="small" on.click={await Server.lobby.add_computer(shown.code)}>
                "Add a computer player"
              </button>
            }
          </li>
        }
      </ul>
      <p class="pace">
        <strong>"Pace: {shown.pace.title}."</strong>
        if shown.pace is :no_clock {
          " Take as long as you like."
        } else {
          " You have that long for each turn, and for your guesses."
        }
      </p>
      <NextStep shown={shown}/>
    </div>
    <Invitation shown={shown}/>
  </div>
  <RuleSteps/>
}

view SeatRow(shown: Board, sitter: Sitter, is_mine: Bool) {
  fn remove() {
    if sitter.player is :person(_) {
      is_sure = await dialog.confirm(
        "Remove {sitter.name}?",
        detail: "They can still watch, but can never take a seat in this game again.",
        accept: "Remove",
        decline: "Let them stay",
        is_destructive: true,
      )
      if not is_sure { return }
    }

    await Server.lobby.remove(shown.code, sitter.player)
  }

  <li class="taken">
    <Avatar name={sitter.name}/>
    <div>
      {sitter.name}
      if is_mine { " (you)" }
    </div>
    if sitter.is_host {
      <span class="badge">"Host"</span>
    } else if sitter.player is :computer(_) {
      <span class="badge">"Computer"</span>
    }
    if shown.actions.has(:arrange) and not sitter.is_host {
      <button class="ghost icon small" aria-label="Remove {sitter.name}" on.click={await remove()}>
        <Icon name={icons.x}/>
      </button>
    }
  </li>
}

view NextStep(shown: Board) {
  live players = shown.seats.map(it => it.player)

  fn start() {
    // allow(unchecked-edit): the host is watching the seats fill up.
    await Server.lobby.start(shown.code, Seen.of(@players))
  }

  if shown.actions.has(:arrange) {
    <button class="primary" disabled={@players.size < min_players} on.click={await start()}>
      "Deal rulers and start"
    </button>
    if @players.size < min_players { <p class="muted">"It takes two to play."</p> }
  } else if shown.actions.has(:join) {
    <button class="primary" on.click={await Server.lobby.join(shown.code)}>"Take a seat"</button>
  } else if shown.actions.has(:leave) {
    <div class="row">
      <p role="status">"Waiting for {wording.host_name(shown)} to start."</p>
      <button class="end" on.click={await Server.lobby.leave(shown.code)}>"Leave"</button>
    </div>
  } else if shown.am_removed {
    <p role="status">"The host has removed you from this game."</p>
  } else {
    <p role="status">"This game is full, but you can stay and watch."</p>
  }
}

view Invitation(shown: Board) {
  <div class="card invitation">
    <div class="picture"><Scenery shape={shown.coast}/></div>
    <div class="stack">
      <p class="muted">"Friends can join with this code, or with the link."</p>
      <p class="code">{codes.spaced(shown.code)}</p>
      <button
        on.click={
          if await Clipboard.write("{browser.window.origin}/games/{shown.code}") {
            toasts.show("The link is copied.", kind: :success)
          } else {
            toasts.show(
              "Your browser wouldn't copy it. Send this page's address instead.",
              kind: :warning,
            )
          }
        }
      >
        <Icon name={icons.link}/>
        "Copy link"
      </button>
    </div>
  </div>
}
