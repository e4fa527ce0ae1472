// What the screens share.
import ./road_train { Banner }
import ./sign_in { SignInAgain }

// Goes around every screen.
pub view Layout(children: view()) {
  <title>"Miles Behind the Truck"</title>
  if Server.session_ended { <SignInAgain/> }

  // An invisible screen keeps its typing and its scroll position.
  <div class.signed-out={Server.session_ended}>children()</div>

  // The last title wins, and the screen's may be private.
  if Server.session_ended { <title>"Sign in again"</title> }
}

// Goes around the screens that need no account.
pub view GateLayout(children: view()) in Layout { <main><Gate>children()</Gate></main> }

// This has no <main>, since an error may be drawn inside the shell's.
pub view Gate(children: view()) {
  <div class="stack gate">
    <Banner/>
    children()
  </div>
}

// An input and its label. If what's typed is refused, Stet puts the reason after the label, inside
// the div.
pub view Field(label: Str, hint: Str = "", ...input) {
  <div>
    <label>{label} <input .../></label>
    if not hint.is_empty() { <small class="hint">{hint}</small> }
  </div>
}
