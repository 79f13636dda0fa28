// How the loss from walking away grows, for each month until the lots are ready.
import ../rules/calendar { Month, day_text, last_day_of, month_text }
import ../rules/parcel { Parcel }
import ../state/clock
import ./axis { share }
import ./shades { shade_of }
import ./words

fn loss_in(parcel: Parcel, month: Month) -> Int { parcel.exit_on(last_day_of(month)).lost() }

pub view WaitingChart(parcel: Parcel) {
  live last = parcel.schedule.ready() - 1
  live most = loss_in(parcel, @last)

  <div
    class="waiting"
    role="img"
    aria-label="The loss grows to {words.dollars(@most)} by {month_text(@last)}"
  >
    for month in clock.now..=@last {
      loss = loss_in(parcel, month)
      shade = shade_of(parcel.schedule.step_in(month) else :stage(:offer))
      <div data-tip="Walking away on {day_text(last_day_of(month))} loses {words.dollars(loss)}">
        <span class="stage-{shade}" style.height="{share(loss, @most)}%"></span>
      </div>
    }
  </div>
  <small class="ends muted">
    <span>{month_text(clock.now)}</span>
    <span>"{words.short_dollars(@most)} by {month_text(@last)}"</span>
  </small>
  <details>
    <summary>"Month by month"</summary>
    <dl class="figures later">
      for month in clock.now..=@last {
        <div>
          <dt>{day_text(last_day_of(month))}</dt>
          <dd>{words.dollars(loss_in(parcel, month))}</dd>
        </div>
      }
    </dl>
  </details>
}
