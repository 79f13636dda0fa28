// The board or its table, with the controls that choose between them.
import widgets/tabs
import ../rules/board { Board }
import ../state/clock
import ../state/horizon
import ./axis { Axis, months_of_history }
import ./month_table { MonthTable }
import ./timeline { Timeline }

table Mode | label: Str {
  timeline | "Timeline"
  months   | "By month"
}

pub view Workspace(board: Board) {
  var mode = Mode.timeline

  <div class="row toolbar">
    <tabs.Tabs
      id="modes"
      aria-label="Views"
      items={Mode.all}
      selected={@mode}
      on.select={@mode = value}
    >
      view label(choice) { {choice.label} }
    </tabs.Tabs>
    <small class="muted hint wide-only">
      "Drag a parcel, or the end of a stage, to try a delay. Click one for its details."
    </small>
    <div class="segmented end" role="group" aria-label="Look ahead">
      for years in horizon.choices {
        <button
          class="small"
          aria-pressed={horizon.years == years}
          on.click={horizon.choose(years)}
        >
          "{years} years"
        </button>
      }
    </div>
  </div>
  <tabs.Panel id="modes">
    match @mode {
      :timeline => <Timeline
        board={board}
        axis={Axis { first: clock.now - months_of_history, end: horizon.end }}
      />
      :months => <MonthTable board={board} end={horizon.end}/>
    }
  </tabs.Panel>
}
