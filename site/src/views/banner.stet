// The top of the page: the island, the ferry that comes nearer with each ewe, and the flock's
// marks.
import ../rules/flock { flock_size, members }
import ../session

pub view Banner() {
  <header>
    <Seascape/>
    <hgroup>
      <h1>"Scanning Ewes for Lambs"</h1>
      <p>
        <b class="kind">"A {session.lesson.kind.name} flock."</b>
        " "
        <span>{ferry_news(flock_size - session.lesson.outcomes.size)}</span>
      </p>
    </hgroup>
    <ol aria-label="The flock">
      for i, member in members(session.lesson.flock, session.lesson.kind) key i {
        outcome = session.lesson.outcomes.get(i)
        <li class.done={outcome is not none} aria-current={i == session.ewe_id.position}>
          <span>{member.name}</span>
          <b>
            if outcome is some(called) { "{called.score}" } else { "–" }
          </b>
        </li>
      }
    </ol>
  </header>
}

fn ferry_news(ewes_left: Int) -> Text {
  if ewes_left == 0 { return "The ferry is in." }
  "{ewes_left.with_noun("ewe", "ewes")} to scan before the vet's ferry comes."
}

view Seascape() {
  <svg viewBox="0 0 1400 80" preserveAspectRatio="xMidYMax slice" aria-hidden="true">
    <path
      class="far-hills"
      d="M 380 64 L 470 40 L 505 48 L 560 22 L 590 36 L 612 28 L 690 52 L 770 44 L 860 64 Z"
    />
    <rect class="sea" y="62" width="1400" height="18"/>
    <path
      class="island"
      d="M 742 80 C 790 56 820 46 880 44 C 960 20 1040 14 1130 30 C 1230 8 1330 12 1400 26 V 80 Z"
    />
    <path class="pier" d="M 735 66 H 785 M 740 66 V 75 M 752 66 V 75"/>
    <path class="white" d="M 812 44 H 840 V 56 H 812 Z"/>
    <path class="red" d="M 809 45 L 815 36 H 837 L 843 45 Z"/>
    <g class="ferry" style.translate="{520 + 30 * session.lesson.outcomes.size}px 70px">
      <path class="red" d="M -9 -25 H -1 L 0 -14 H -9 Z"/>
      <path class="white" d="M -22 -15 H 12 L 17 -7 H -24 Z"/>
      <path class="hull" d="M -30 -8 H 32 L 24 3 H -27 Z"/>
    </g>
  </svg>
}
