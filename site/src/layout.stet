// What the screens share.
import avatar { Avatar }
import icons { Icon }
import router
import widgets/dialog
import widgets/toasts
import ../../src/account
import ./sign_in { SignInAgain }

// Goes around every screen, including the sign-in form.
pub view Layout(children: view()) {
  <title>"Whose Ruler Is Longer"</title>
  if Server.session_ended { <SignInAgain/> }

  // An invisible screen keeps its typing and its scroll position.
  <div class.signed-out={Server.session_ended}>children()</div>
  <dialog.ConfirmDialog/>
  <toasts.ToastList/>

  // The last title wins, and the screen's may be private.
  if Server.session_ended { <title>"Sign in again"</title> }
}

// Goes around the screens that have the bar along the top.
pub view Shell(children: view()) in Layout {
  live name = await Server.account.my_name()

  // Shows the other players' moves as they're made.
  task live { await Server.follow_changes() }

  <div class="shell">
    <header>
      <a class="brand" href="/"><Icon name={icons.ruler}/>"Whose Ruler Is Longer"</a>
      <nav>
        <a href="/" aria-current={if router.segments().is_empty() { "page" }}>
          <Icon name={icons.map}/>
          "Games"
        </a>
        <a href="/how-to-play" aria-current={if router.segments() == ["how-to-play"] { "page" }}>
          <Icon name={icons.compass}/>
          "How to play"
        </a>
      </nav>
      <a class="button ghost" href="/account" aria-label="Your account">
        <Avatar name={@name}/>
        <span class="own-name wide-only">{@name}</span>
      </a>
    </header>
    children()
  </div>
}

// An input and its label. If what's typed is refused, Stet puts the reason after the label, inside
// the div.
pub view Field(label: Str, ...input) {<div><label>{label} <input .../></label></div>}
