import ../rules/coverage { Coverage }

// A robot's progress, as a bar with a part for each observation that's wanted.
pub view Pips(coverage: Coverage) {
  <span class="progress">
    <span class="pips" aria-hidden="true">
      for at in 0..coverage.target {
        <i
          class.seen={at < coverage.seen}
          class.planned={coverage.seen <= at < coverage.seen + coverage.planned}
          class.lost={at >= coverage.seen + coverage.remaining}
        ></i>
      }
    </span>
    <small>"Seen {coverage.seen} of {coverage.target}"</small>
  </span>
}
