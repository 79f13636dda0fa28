import time
import ../rules/parcel { Parcel }
import ./words { dollars, lots }

// The sum that gives what walking away on this day loses.
pub view ExitFigures(parcel: Parcel, day: time.Date) {
  exit = parcel.exit_on(day)

  <dl class="figures exit">
    <div><dt>"Nonrefundable deposits"</dt><dd>{dollars(exit.forfeited)}</dd></div>
    <div><dt>"Money spent"</dt><dd>{dollars(exit.spent)}</dd></div>
    <div class="total">
      <dt>"Lost"</dt>
      <dd>{dollars(exit.lost())}</dd>
      if parcel.kept_on(day) is some(kept) {
        <dd class="kept">
          "Of this, {dollars(kept.cost)} went into the {lots(kept.lots)} you keep."
        </dd>
      }
    </div>
    <div><dt>"Deposits refunded"</dt><dd>{dollars(exit.refunded)}</dd></div>
  </dl>
}
