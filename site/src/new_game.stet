// The two ways into a game: hosting one, and typing a friend's code.
import router
import ../../share/codes
import ../../share/paces { Pace }
import ../../share/shores { Shore }
import ../../src/lobby
import ./scenery { Scenery }

pub view HostForm() {
  var shore = Shore.smugglers_cove
  var pace = Pace.no_clock

  <form
    class="card"
    on.submit={
      code = await Server.lobby.create(@shore, pace: @pace)
      router.push("/games/{code}")
    }
  >
    <h2>"Host a game"</h2>
    <p class="muted">
      "Pick a shore, and then invite up to three friends or add computer players."
    </p>
    <fieldset class="shores" aria-label="Starting shore">
      for choice in Shore.all {
        <label>
          <input type="radio" name="shore" checked={@shore == choice} on.change={@shore = choice}/>
          <span class="picture"><Scenery shape={choice.coast()}/></span>
          {choice.title}
        </label>
      }
    </fieldset>
    <fieldset class="paces">
      <legend>"Pace, or the time for each turn"</legend>
      for choice in Pace.all {
        <label>
          <input type="radio" name="pace" checked={@pace == choice} on.change={@pace = choice}/>
          {choice.title}
        </label>
      }
    </fieldset>
    <button class="primary">"Create game"</button>
  </form>
}

type TypedCode = Text
  where codes.read(it).size == codes.code_size, "A code has eight letters and digits."

pub view CodeForm() {
  fn open(code: TypedCode) { router.push("/games/{codes.read(code)}") }

  <form class="card" on.submit={open(form)}>
    <h2>"Join a friend"</h2>
    <p class="muted">"Open the link that they sent you, or type the code from their screen."</p>
    <div>
      <input
        class="code"
        name="code"
        aria-label="Game code"
        placeholder="ABCD 2345"
        autocomplete="off"
        autocapitalize="characters"
        spellcheck="false"
        data-never-store=""
        required
      />
    </div>
    <button>"Find game"</button>
  </form>
}
