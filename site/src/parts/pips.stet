import ../rules/coverage { Coverage }

// A robot's progress, as a bar with a part for each observation that's wanted.
pub view Pips(coverage: Coverage) {
  <span class="progress">
    <span class="pips" aria-hidden="true">
      for at in 0..coverage.target {
        <i
          class.made={at < coverage.made}
          class.booked={coverage.made <= at < coverage.made + coverage.booked}
          class.lost={at >= coverage.made + coverage.remaining}
        ></i>
      }
    </span>
    <small>"Seen {coverage.made} of {coverage.target}"</small>
  </span>
}
