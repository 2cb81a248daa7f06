// What someone sees before they've signed in.
import ./layout { app_name }
import ./sign_in { SignInForm }

pub view Welcome() {
  <main class="welcome">
    <div class="stack">
      <ShadeBand/>
      <h1>{app_name}</h1>
      <p class="muted">
        "The instrument measures how far a color is from its target. The customer's eye decides whether that's too far."
      </p>
    </div>
    <SignInForm/>
  </main>
}

// A row of scraps that drift away from indigo, with a line through it.
view ShadeBand() {
  <div class="band" aria-hidden="true">
    for i in 0..7 {
      if i == 4 { <hr/> }
      <span style.background-color="hsl({228 + i * 5} {48 - i * 3}% {36 + i * 4}%)"></span>
    }
  </div>
}
