// What the screens share.
import ./sign_in { SignInAgain }

// Goes around every screen.
pub view Layout(children: view()) {
  <title>"Who Carries the Stove"</title>
  if Server.session_ended { <SignInAgain/> }

  // An invisible screen keeps its typing and its scroll position.
  <div class.signed-out={Server.session_ended}>children()</div>

  // The last title wins, and the screen's may be private.
  if Server.session_ended { <title>"Sign in again"</title> }
}

// Goes around what's shown to someone who isn't in yet.
pub view Doorway(children: view()) {
  <main class="doorway">
    <header>
      <strong>"Who Carries the Stove"</strong>
      <p>"Shared gear, fair loads, and everything home again."</p>
    </header>
    children()
  </main>
}

pub view DoorwayCard(children: view()) in Layout {
  <Doorway><div class="card stack">children()</div></Doorway>
}

// An input and its label. If what's typed is refused, Stet puts the reason after the label, inside
// the div.
pub view Field(label: Str, ...input) {<div><label>{label} <input .../></label></div>}
