// A town's finished lots in each month. Sales that find no lot hang below the line.
import ../rules/calendar { month_text }
import ../rules/supply { Supply, gaps }
import ./axis { Axis, share }
import ./words

fn describe(supply: Supply) -> Text {
  missed = if supply.short > 0 { ", {words.sales(supply.short)} missed" } else { "" }
  "{month_text(supply.month)}: {words.lots(supply.available)} available, {supply.sold} sold{missed}"
}

// About how much of the board's width a digit takes, as a percentage.
const digit_room = 0.9

// Whether a month's new lots have to be written downward, to clear those of another month.
fn is_crowded(supply: Supply, months: [Supply], axis: Axis) -> Bool {
  room = digit_room * F64("+{supply.new_lots}".size)
  months.count(it => it.new_lots > 0 and axis.width((it.month - supply.month).abs()) < room) > 1
}

// `earlier` has the same months as they were before the latest change, which are drawn in outline.
pub view SupplyChart(months: List<Supply>, earlier: List<Supply>, axis: Axis) {
  live peak = (months + earlier).map(it => it.available).max() else 0

  <div class="track supply" role="img" aria-label="Finished lots in each month">
    for i, supply in months {
      <div
        class="month"
        style.left="{axis.at(supply.month)}%"
        style.width="{axis.width(1)}%"
        data-tip={describe(supply)}
      >
        <div class="above">
          <div
            class="stock"
            class.fresh={supply.new_lots > 0}
            style.height="{share(supply.available, @peak)}%"
          >
            if supply.new_lots > 0 {
              <span class="arrival" class.crowded={is_crowded(supply, months, axis)}>
                "+{supply.new_lots}"
              </span>
            }
          </div>
          if earlier.get(i) is some(was) and was.available != supply.available {
            <div class="outline" style.height="{share(was.available, @peak)}%"></div>
          }
        </div>
        <div class="below">
          <div
            class="short"
            style.height="{share(supply.short, supply.short + supply.sold)}%"
          ></div>
        </div>
      </div>
    }
    for gap in gaps(months) {
      <span
        class="gap-label"
        style.left="{axis.at(gap.first)}%"
        style.width="{axis.width(gap.last + 1 - gap.first)}%"
      >
        <b>"−{gap.homes}"</b>
        if gap.last - gap.first >= 2 { " sales" }
      </span>
    }
  </div>
}
