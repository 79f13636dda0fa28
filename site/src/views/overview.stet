// The four figures above the board.
import ../rules/board { Board }
import ../rules/calendar { Month, month_text }
import ../rules/cash { totals }
import ../rules/deadlines { upcoming }
import ../rules/supply { gaps, outlook }
import ../state/clock
import ./words { short_dollars }

pub view Overview(board: Board, end: Month) {
  live money = totals(board.parcels, clock.today)

  <dl class="overview">
    <FirstGap board={board} end={end}/>
    <NextDeposit board={board}/>
    <Figure
      label="Committed to open deals"
      value={short_dollars(@money.committed)}
      note="{short_dollars(@money.refundable)} more is still refundable"
    />
    <Figure
      label="Lost by walking away"
      value={short_dollars(@money.lost)}
      note="{board.parcels.count(it => it.is_abandoned()).with_noun("parcel", "parcels")} abandoned"
    />
  </dl>
}

view FirstGap(board: Board, end: Month) {
  label = "First to run out of lots"
  shortages = board.towns.filter_map(town => {
    gaps(outlook(town, board.parcels, clock.now, end)).first().map(gap => (gap.first, town.name))
  })

  if shortages.min() is some((month, _)) {
    towns = shortages.filter(it => it.0 == month).map(it => it.1).join(", ")
    <Figure label={label} value={month_text(month)} note={towns} is_alarming={true}/>
  } else {
    <Figure label={label} value="No town" note="Up to {month_text(end - 1)}"/>
  }
}

view NextDeposit(board: Board) {
  label = "Next to turn nonrefundable"
  deposits = upcoming(board.parcels, clock.today)
    .filter(it => it.kind == :nonrefundable and not it.has_passed(clock.today))

  if deposits.first() is some(next) and board.parcel(next.parcel_id) is some(parcel) {
    same_day = deposits.filter(it => it.day == next.day)
    subject = if same_day.size == 1 { parcel.name } else { "{same_day.size} deposits" }
    <Figure
      label={label}
      value={short_dollars(same_day.sum(it => it.amount))}
      note="{subject}, {words.countdown(next.day, clock.today)}"
    />
  } else {
    <Figure label={label} value="None" note="No deposit has a date ahead"/>
  }
}

view Figure(label: Str, value: Str, note: Str, is_alarming: Bool = false) {
  <div>
    <dt>{label}</dt>
    <dd class="value" class.danger={is_alarming}>{value}</dd>
    <dd>{note}</dd>
  </div>
}
