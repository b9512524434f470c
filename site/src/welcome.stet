// What a visitor sees in place of any screen that needs an account.
import router
import ../../share/shores { Shore }
import ./how_to_play { HowToPlay }
import ./scenery { Scenery }
import ./sign_in { SignInForm }

pub view Welcome() {
  <main class="flow">
    <div class="welcome">
      <div class="pitch">
        <h1>"Whose Ruler Is Longer"</h1>
        <p>
          if router.segments().first() == "games" {
            "You've been invited to a game. Sign in or create an account, and you'll go straight to it."
          } else {
            "Two to four friends shape one coast. Each measures it with a different secret ruler, so one person's bay is invisible to another."
          }
        </p>
        <div class="picture"><Scenery shape={Shore.lantern_head.coast()}/></div>
      </div>
      <SignInForm/>
    </div>
    <HowToPlay/>
  </main>
}
