// The board: a ruler of months, and under it each town with its supply and its parcels.
import ../rules/board { Board }
import ../rules/calendar { month_name, year_of }
import ../state/clock
import ./axis { Axis }
import ./legend { Legend }
import ./town_section { TownSection }

pub view Timeline(board: Board, axis: Axis) {
  <Legend/>
  <div class="timeline-frame">
    <div class="timeline">
      <Ruler axis={axis}/>
      for town in board.towns {
        <TownSection town={town} parcels={board.parcels_in(town.id)} axis={axis}/>
      }
      <div class="guides" aria-hidden="true">
        for month in axis.first..axis.end {
          if month % 12 == 0 {
            <span class="year-line" style.left="{axis.at(month)}%"></span>
          }
        }
        <span class="today-line" style.left="{axis.at_day(clock.today)}%"></span>
      </div>
    </div>
  </div>
}

view Ruler(axis: Axis) {
  live step = if axis.width(3) < 5.0 { 6 } else { 3 }

  <div class="lane ruler" aria-hidden="true">
    <div class="lane-label"></div>
    <div class="track">
      for month in axis.first..axis.end {
        // A label any nearer the edge would be cut off.
        if axis.at(month) > 95.0 { continue }
        if month % 12 == 0 {
          <b class="tick" style.left="{axis.at(month)}%">"{year_of(month)}"</b>
        } else if month % @step == 0 {
          <span class="tick" style.left="{axis.at(month)}%">{month_name(month)}</span>
        }
      }
      <span class="today-tag" style.left="{axis.at_day(clock.today)}%">"Today"</span>
    </div>
  </div>
}
