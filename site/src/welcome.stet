// What a visitor sees in place of any screen.
import ./sign_in { SignInForm }

pub view Welcome() {
  <main class="welcome">
    <div class="pitch">
      <svg viewBox="0 0 260 120" aria-hidden="true">
        <path d="M30 60C80 60 70 30 121 30M30 60C80 60 70 96 121 96M139 30C190 30 180 12 231 12M139 30C190 30 180 54 231 54"/>
        for (x, y) in [(130, 30), (130, 96), (240, 12), (240, 54)] key y {
          <circle cx={x} cy={y} r="9"/>
        }
        <circle cx="16" cy="60" r="14" fill="currentColor"/>
      </svg>
      <h1>"Who Saw It Firsthand"</h1>
      <p>
        "Five reports of a washed-out bridge may be one remark, repeated. This board traces each report to its witness, so you know which ways are open, and how sure that is."
      </p>
    </div>
    <div class="stack entrance">
      <SignInForm/>
      <p class="muted">"New to the team? Ask a coordinator to invite you."</p>
    </div>
  </main>
}
