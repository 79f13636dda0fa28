// What moving or abandoning a parcel has done to the money and to its town's supply.
import icons { Icon }
import ../rules/board { Board }
import ../rules/calendar { Month, day_text, month_text }
import ../rules/cash { committed_before_permits, to_pay_in_a_year }
import ../rules/parcel { Parcel }
import ../rules/schedule { Schedule }
import ../rules/supply { as_before, gaps_opened, outlook }
import ../state/clock
import ../state/drag
import ../state/plan
import ./exit_figures { ExitFigures }
import ./words

fn headline(before: Parcel, after: Parcel) -> Text {
  if after.is_abandoned() { return "{after.name} abandoned" }
  if before.is_abandoned() { return "{after.name} restored" }
  delay = after.schedule.ready() - before.schedule.ready()
  if delay == 0 { return "{after.name}, no earlier or later" }
  "{after.name}, {words.months(delay.abs())} {if delay > 0 { "later" } else { "earlier" }}"
}

pub view ImpactCard(before: Parcel, board: Board, end: Month) {
  after = board.parcel(before.id) else return

  <section class="impact dark" aria-label="What this changes">
    <h2>{headline(before, after)}</h2>
    <ul class="effects">
      if drag.is_at_earliest {
        <li class="warning">
          <Icon name={icons.arrow_left_to_line}/>
          "That's as early as it goes. To gain more time, shorten another stage."
        </li>
      }
      <SupplyEffects before={before} board={board} end={end}/>
      if after.will_close_late(clock.today) {
        <li class="danger">
          <Icon name={icons.flag_triangle_right}/>
          "Misses the closing deadline of {day_text(after.contract.close_by)}"
        </li>
      }
    </ul>
    if after.abandoned_on is some(day) {
      <ExitFigures parcel={after} day={day}/>
    } else {
      <MoveFigures before={before} after={after}/>
    }
    <footer class="row">
      <button class="small primary" on.click={plan.keep_trial()}>"Keep it"</button>
      <button class="small ghost" on.click={plan.revert_trial()}>"Put it back"</button>
    </footer>
  </section>
}

view SupplyEffects(before: Parcel, board: Board, end: Month) {
  town = board.town(before.town_id) else return
  old_supply = outlook(town, as_before(board.parcels, before), clock.now, end)
  new_supply = outlook(town, board.parcels, clock.now, end)
  opened = gaps_opened(old_supply, new_supply)

  for gap in opened {
    <li class="danger">
      <Icon name={icons.triangle_alert}/>
      "{town.name} loses {words.sales(gap.homes)}, {words.period(gap)}"
    </li>
  }
  for gap in gaps_opened(new_supply, old_supply) {
    <li class="success">
      <Icon name={icons.trending_up}/>
      "{town.name} gains {words.sales(gap.homes)}, {words.period(gap)}"
    </li>
  }
  if opened.is_empty() {
    <li><Icon name={icons.check}/>"No new gap in {town.name} up to {month_text(end - 1)}"</li>
  }
}

// The phases that moved. If none did, it's the last, which the headline goes by.
fn phases_to_list(before: Schedule, after: Schedule) -> List<Int> {
  moved = List
    .filled_by(after.phases.size, at => at)
    .filter(at => before.phase_ready(at) != after.phase_ready(at))
  if moved.is_empty() { [after.phases.size - 1] } else { moved }
}

view MoveFigures(before: Parcel, after: Parcel) {
  <dl class="figures">
    for at in phases_to_list(before.schedule, after.schedule) {
      <Change
        label={
          if after.schedule.phases.size == 1 { "Lots ready" } else { "Lots ready, phase {at + 1}" }
        }
        from={month_text(before.schedule.phase_ready(at))}
        to={month_text(after.schedule.phase_ready(at))}
      />
    }
    <div>
      <dt>"Committed so far"</dt><dd>{words.short_dollars(after.exit_on(clock.today).lost())}</dd>
    </div>
    if after.schedule.end_of(:permits) > clock.now {
      <Change
        label="Committed before permits"
        from={words.short_dollars(committed_before_permits(before))}
        to={words.short_dollars(committed_before_permits(after))}
      />
    }
    <Change
      label="To pay in 12 months"
      from={words.short_dollars(to_pay_in_a_year(before, clock.today))}
      to={words.short_dollars(to_pay_in_a_year(after, clock.today))}
    />
  </dl>
}

view Change(label: Str, from: Str, to: Str) {
  <div>
    <dt>{label}</dt>
    <dd>
      if from != to { <span class="muted">"{from} → "</span> }
      {to}
    </dd>
  </div>
}
