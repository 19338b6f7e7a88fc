// The vet, and what she's saying.
import ../morag/while_scanning
import ../session

pub view Coach() {
  live words = if session.is_demonstration {
    while_scanning.walkthrough(session.exam)
  } else {
    while_scanning.advice(session.exam)
  }

  <section class="coach" aria-label="Morag, the vet" tabindex="-1" autofocus>
    <Portrait/>
    <div>
      <small aria-hidden="true">"Morag, the vet"</small>
      <blockquote aria-live="polite">{@words}</blockquote>
    </div>
  </section>
}

view Portrait() {
  <svg viewBox="0 0 64 64" aria-hidden="true">
    <rect width="64" height="64" fill="#cfe3e6"/>
    <path d="M 6 64 C 8 48 22 47 32 47 C 42 47 56 48 58 64 Z" fill="#3f6147"/>
    <path d="M 16 28 C 10 44 18 50 24 48 H 40 C 46 50 54 44 48 28 Z" fill="#b5542d"/>
    <ellipse cx="32" cy="34" rx="12.5" ry="14" fill="#f4cfb5"/>
    <path d="M 17 25 C 17 7 47 7 47 25 Z" fill="#1c6b6e"/>
    <rect x="15.5" y="21" width="33" height="7" rx="3.5" fill="#e9a93a"/>
    <circle cx="32" cy="9" r="4.5" fill="#e9a93a"/>
    <circle cx="27" cy="34" r="1.5" fill="#2b2826"/>
    <circle cx="37" cy="34" r="1.5" fill="#2b2826"/>
    <path
      d="M 27.5 40.5 Q 32 44 36.5 40.5"
      fill="none"
      stroke="#9c4a3a"
      stroke-width="1.5"
      stroke-linecap="round"
    />
  </svg>
}
