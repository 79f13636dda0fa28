// Saving a parcel's form, which can't change what the parcel has lost without someone's say,
// give up the lots that it kept, bring it back once it's deleted, or drop what was typed silently.
import ./board { Board }
import ./calendar { Day, month_of }
import ./parcel { Parcel }
import ./parcel_entry { ParcelEntry, entry_for }

// A parcel's Lost figure, as it is and as a save would make it.
pub data LossChange { before: Int, after: Int }

// What stops a save. An abandoned parcel never supplies its last phase, so one that it keeps can't
// become that. `at` is that phase's place before the save.
pub type Obstacle =
  | deleted
  | town_deleted
  | loss_change(LossChange)
  | kept_phase_last(at: Int, lots: Int)

spec fn lost_figure(parcel: Parcel, today: Day) -> Int {
  if parcel.abandoned_on is some(day) { parcel.loss_on(day) } else { parcel.loss_on(today) }
}

spec fn is_open_or_abandoned(parcel: Parcel, today: Day) -> Bool {
  parcel.abandoned_on is not none or month_of(today) < parcel.schedule.ready()
}

// Whether these are a parcel's Lost figures before and after a save.
spec fn are_the_sums(sums: LossChange?, before: Parcel, after: Parcel, today: Day) -> Bool {
  sums is some(it)
    and it.before == lost_figure(before, today)
    and it.after == lost_figure(after, today)
}

// Whether a form has a parcel's start, its stages and its first phases just as they were.
spec fn leaves_alone(entry: ParcelEntry, parcel: Parcel, phases: Int) -> Bool {
  shown = entry_for(parcel)
  entry.start == shown.start
    and entry.stages == shown.stages
    and phases <= entry.phases.size
    and every at in 0..phases { entry.phases[at] == shown.phases[at] }
}

// Whether a parcel gives its town the lots of its first phases, as many and as soon as it did.
spec fn still_supplies(after: Parcel, before: Parcel, phases: Int) -> Bool {
  phases <= after.schedule.phases.size and every at in 0..phases {
    not after.is_given_up(at)
      and after.schedule.phases[at].lots == before.schedule.phases[at].lots
      and after.schedule.phase_ready(at) == before.schedule.phase_ready(at)
  }
}

// Whether a form's last phase is one that an abandoned parcel keeps.
spec fn ends_on_kept_phase(entry: ParcelEntry, parcel: Parcel, at: Int) -> Bool {
  parcel.abandoned_on is not none
    and 0 <= at < parcel.schedule.phases.size
    and not parcel.is_given_up(at)
    and parcel.schedule.phases[at].id == entry.phases[entry.phases.size - 1].id
}

// This saves nothing if it returns an obstacle. A change to the Lost figure is one, unless it's
// just the change that's `agreed`.
pub fn save_parcel(
  edit board: Board,
  id: Int,
  is_new: Bool,
  entry: ParcelEntry,
  today: Day,
  agreed: LossChange?,
) -> Obstacle? {
  spec stored = (old board).parcel(id)
  spec typed = entry.parcel(id, stored, month_of(today))
  spec has_town = (old board).town(entry.town_id) is not none

  // Only a form that was opened to add a parcel can put one on the board.
  claim is_new or every any_id: Int {
    (board.parcel(any_id) is none) == ((old board).parcel(any_id) is none)
  }

  // The figure stays as it was, unless just those two sums were agreed to.
  claim if stored is some(was) and is_open_or_abandoned(was, today) {
    board.parcel(id) is some(saved)
      and (lost_figure(saved, today) == lost_figure(was, today)
        or are_the_sums(agreed, was, saved, today))
  }

  // Whatever is done to the phases that were given up, the town has those that were kept.
  claim if stored is some(was) and was.abandoned_on is some(day) {
    kept = was.phases_kept_on(day)
    board.parcel(id) is some(saved)
      and (still_supplies(saved, was, kept) or not leaves_alone(entry, was, kept))
  }

  claim if result is not none { identical(board, old board) }

  // It's refused just when the parcel has gone, or else the chosen town has, or else a kept phase
  // would be last. The reason then has that phase's lots.
  claim (result == some(:deleted)) == (not is_new and stored is none)
  claim (result == some(:town_deleted)) == ((is_new or stored is not none) and not has_town)
  claim (result is some(:kept_phase_last(_, _)))
    == (has_town
      and stored is some(was)
      and any at in 0..was.schedule.phases.size { ends_on_kept_phase(entry, was, at) })
  claim if result is some(:kept_phase_last(at, lots)) {
    stored is some(was)
      and ends_on_kept_phase(entry, was, at)
      and lots == was.schedule.phases[at].lots
  }

  // It asks about the true sums, and only when it has to.
  claim if result is some(:loss_change(sums)) {
    agreed != sums
      and stored is some(was)
      and is_open_or_abandoned(was, today)
      and lost_figure(was, today) != lost_figure(typed, today)
      and are_the_sums(sums, was, typed, today)
  }

  // Otherwise what was typed is saved. No other parcel changes.
  claim if result is none { board.parcel(id) == typed }
  claim every other: Int {
    other == id or board.parcel(other) == (old board).parcel(other)
  }

  if not is_new and board.parcel(id) is none { return :deleted }
  if board.town(entry.town_id) is none { return :town_deleted }
  now = month_of(today)
  after = entry.parcel(id, board.parcel(id), now)
  if board.parcel(id) is some(before) and (before.is_open(now) or before.is_abandoned()) {
    if kept_phase_left_last(entry, before) is some(at) {
      return :kept_phase_last(at, before.schedule.phases[at].lots)
    }

    day = before.abandoned_on else today
    change = LossChange { before: before.exit_on(day).lost(), after: after.exit_on(day).lost() }
    if change.before != change.after and agreed != change { return :loss_change(change) }
  }

  board.put_parcel(after)
  none
}

fn kept_phase_left_last(entry: ParcelEntry, before: Parcel) -> Int? {
  if not before.is_abandoned() { return none }
  last = entry.phases[entry.phases.size - 1]
  at = try before.schedule.phases.find_where(phase => phase.id == last.id)
  if before.supplies(at) { at } else { none }
}
