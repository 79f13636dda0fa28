import ../rules/parcel { Exit }
import ./words { dollars }

// The sum that gives what walking away loses.
pub view ExitFigures(exit: Exit) {
  <dl class="figures exit">
    <div><dt>"Nonrefundable deposits"</dt><dd>{dollars(exit.forfeited)}</dd></div>
    <div><dt>"Money spent"</dt><dd>{dollars(exit.spent)}</dd></div>
    <div class="total"><dt>"Lost"</dt><dd>{dollars(exit.lost())}</dd></div>
    <div><dt>"Deposits refunded"</dt><dd>{dollars(exit.refunded)}</dd></div>
  </dl>
}
