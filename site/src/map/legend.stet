import ../crew { Badge }
import ../desk
import ./saplings { LoanTag, Pin, SwapRing }

pub view Legend() {
  <div class="legend">
    <p>
      <span class="on-phone">
        <strong>"Slide the map"</strong> " to see the rest of the park. "
      </span>
      if not desk.is_ahead {
        <strong>"Click a tree"</strong>
        " to give or pin it to a gardener, or "
        <strong>"a tap"</strong>
        " to shut it off. "
      }
      "Labor is counted in " <em>"can-paces"</em>
      ": the cans a tree needs each week, times the walk from its nearest working tap."
    </p>
    <ul>
      <li>
        <svg viewBox="0 -45 24 20" aria-hidden="true"><Pin color={Badge.madder.color}/></svg>
        "pinned"
      </li>
      <li>
        <svg viewBox="-25 -12 26 20" aria-hidden="true"><LoanTag color={Badge.ochre.color}/></svg>
        "on loan"
      </li>
      <li>
        <svg viewBox="-28 -47 56 56" aria-hidden="true"><SwapRing color={Badge.indigo.color}/></svg>
        "worth swapping"
      </li>
      <li>
        <svg viewBox="0 0 24 20" aria-hidden="true"><path class="steps" d="M2 10h22"/></svg>
        "the walk"
      </li>
    </ul>
  </div>
}
