// What walking away from an open parcel loses, on today or an earlier day, and the button for it.
import time
import ../rules/calendar { Day, day_text, year_month }
import ../rules/parcel { Parcel }
import ../state/clock
import ../state/plan
import ./date_inputs { DayTextInput, RecordButton }
import ./exit_figures { ExitFigures }

fn read_day(text: Str) -> Day? { Day.of(try time.Date.parse(text)) }

fn reason_to_refuse(parcel: Parcel, entered: Day?, today: Day) -> Text? {
  day = entered else return "Give a whole date, from 2000 up to today."
  match try parcel.refusal_of(day, today) {
    :after_today => "That's after today. Give {day_text(today)} or earlier."
    :before_finished_phase(at) => {
      earliest = day_text(year_month(parcel.schedule.phase_ready(at)).first_day())
      "Phase {at + 1} has been finished since then, and its lots stay in the town. Give {earliest} or later."
    }
  }
}

pub view AbandonControls(parcel: Parcel) {
  // This is none while the field is left alone, so that it follows the date.
  var typed: Text? = none

  live text = @typed else "{clock.today}"
  live entered = read_day(@text)
  live reason = reason_to_refuse(parcel, @entered, clock.today)
  live shown = if @reason is none and @entered is some(day) { day } else { clock.today }

  fn abandon() {
    if @typed is none { return plan.abandon(parcel.id) }
    if @entered is some(day) { plan.abandon(parcel.id, day: day) }
  }

  <h3>
    if @shown == clock.today {
      "If you walk away today"
    } else {
      "If you walked away on {day_text(@shown)}"
    }
  </h3>
  <ExitFigures parcel={parcel} day={@shown}/>

  // This isn't a form, since Enter in the field would then abandon the parcel.
  <div class="walked-away">
    <label for="walked-away">"Walked away on"</label>
    <DayTextInput
      id="walked-away"
      min="2000-01-01"
      max="{clock.today}"
      aria-invalid={@reason is not none}
      aria-describedby="walked-away-reason"
      text={@text}
      on.enter={@typed = value}
    />
    <small id="walked-away-reason" class="danger" aria-live="polite">{@reason else ""}</small>
  </div>
  <RecordButton class="small danger" on.click={abandon()}>"Abandon parcel"</RecordButton>
}
