// One game, at whichever stage it has reached.
import router
import tab
import widgets/dialog
import ../../src/board { Board }
import ../../src/lobby
import ../../src/rematch
import ../../src/turns
import ./chart { Chart }
import ./countdown { Countdown }
import ./layout { Shell }
import ./lobby_view { LobbyView }
import ./play_view { PlayView }
import ./results_view { ResultsView }
import ./wording

view GameScreen(code: Text) at "/games/{code}" in Shell {
  live shown = await Server.board.show(code)
  live may_call_off = await Server.board.may_call_off(code)

  // A hidden tab doesn't follow changes, but its title should still say when it's your turn.
  task refresh_title {
    run while not tab.visible and not @shown.stage.is_over

    loop {
      await sleep(15s)
      Server.refresh()
    }
  }

  <title>"{wording.headline(@shown)} · {@shown.shore.title}"</title>
  <main class="flow">
    <header>
      <hgroup>
        <h1 aria-live="polite">{wording.headline(@shown)}</h1>
        <p>{wording.subtitle(@shown)}</p>
      </hgroup>
      if @shown.pace is not :no_clock and @shown.stage.is_under_way {
        <p class="clock">
          if @shown.deadline is some(deadline) { <Countdown deadline={deadline}/> }
        </p>
      }
      if @shown.actions.has(:play_again) { <PlayAgain shown={@shown}/> }
    </header>
    match @shown.stage {
      :gathering => <LobbyView shown={@shown}/>
      :shaping | :guessing => <PlayView shown={@shown}/>
      :finished => <ResultsView shown={@shown}/>
      :called_off => <CalledOff shown={@shown}/>
    }
    if @shown.actions.has(:resign) or @may_call_off {
      <div class="row" style.column-gap="2rem">
        if @shown.actions.has(:resign) {
          <QuitButton
            label="Resign"
            question="Resign from this game?"
            detail="You forfeit, and score nothing. A stand-in plays on for you, and you can't take over again."
            accept="Resign and forfeit"
            on.confirm={await Server.turns.resign(code)}
          />
        }
        if @may_call_off {
          <QuitButton
            label="Call off this game"
            question="Call off this game?"
            detail="It ends for everyone. Nobody scores, and the rulers stay secret."
            accept="Call it off"
            on.confirm={await Server.lobby.call_off(code)}
          />
        }
      </div>
    }
  </main>
}

view PlayAgain(shown: Board) {
  <div class="row">
    <p role="status">
      if shown.rematch_host is some(name) { "{name} wants to play again." }
    </p>
    <button
      class="primary"
      on.click={
        next = await Server.rematch.play_again(shown.code)
        router.push("/games/{next}")
      }
    >
      "Play again"
    </button>
  </div>
}

view CalledOff(shown: Board) {
  <p>"Nobody scored, and the rulers stay secret. " <a href="/">"Go to your games"</a></p>
  <Chart shape={shown.coast} ruler={none} last_push={none}></Chart>
}

// A way out of a game, which asks first.
view QuitButton(label: Str, question: Str, detail: Str, accept: Str, on.confirm) {
  <p>
    <button
      class="link muted"
      on.click={
        is_sure = await dialog.confirm(
          question,
          detail: detail,
          accept: accept,
          decline: "Keep playing",
          is_destructive: true,
        )
        if is_sure { await on.confirm() }
      }
    >
      {label}
    </button>
  </p>
}
