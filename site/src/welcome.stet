// What a visitor sees.
import ./sign_in { SignInForm }

pub view Welcome() {
  <main class="welcome">
    <div class="pitch">
      <h1>"Camps Down the River"</h1>
      <p>
        "The trip book that reserves every camp from put-in to take-out, each within a day's float of the last."
      </p>
      <RiverPicture/>
    </div>
    <div class="stack">
      <SignInForm/>
      <p class="muted">"New here? Ask your operations manager for an invitation."</p>
    </div>
  </main>
}

view RiverPicture() {
  <svg viewBox="0 0 480 250" aria-hidden="true">
    <path class="ridge" d="M0 130 70 45l45 50 60-80 75 95 50-50 60 60 55-75 65 85v120H0z"/>
    <path class="bank" d="M0 150q120-45 240-15t240 0v115H0z"/>
    <path class="water" d="M-10 168c70-22 110-4 150 20s90 26 140-2 120-22 210 34"/>
    for (x, y) in [(70, 200), (205, 160), (345, 215)] key x {
      <g transform="translate({x} {y})">
        <path class="tent" d="M-17 12 0-15l17 27z"/>
        <path class="bank" d="M-5 12 0 0l5 12z"/>
      </g>
    }
    <rect
      class="raft"
      x="252"
      y="185"
      width="28"
      height="11"
      rx="5.5"
      transform="rotate(-22 266 190)"
    />
  </svg>
}
