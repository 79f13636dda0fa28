// Saving a parcel's form, which can't change what the parcel has lost without someone's say.
import ./board { Board }
import ./calendar { Day, month_of }
import ./parcel { Parcel }
import ./parcel_entry { ParcelEntry, entry_for }

// A parcel's Lost figure, as it is and as a save would make it.
pub data LossChange { before: Int, after: Int }

spec fn lost_figure(parcel: Parcel, today: Day) -> Int {
  if parcel.abandoned_on is some(day) { parcel.loss_on(day) } else { parcel.loss_on(today) }
}

spec fn is_open_or_abandoned(parcel: Parcel, today: Day) -> Bool {
  parcel.abandoned_on is not none or month_of(today) < parcel.schedule.ready()
}

// Whether these are a parcel's Lost figures before and after a save.
spec fn are_the_sums(sums: LossChange?, before: Parcel, after: Parcel, today: Day) -> Bool {
  sums is some(it)
    and it.before == lost_figure(before, today)
    and it.after == lost_figure(after, today)
}

// Whether a form has a parcel's start, its stages and its first phases just as they were.
spec fn leaves_alone(entry: ParcelEntry, parcel: Parcel, phases: Int) -> Bool {
  shown = entry_for(parcel)
  entry.start == shown.start
    and entry.stages == shown.stages
    and phases <= entry.phases.size
    and every at in 0..phases { entry.phases[at] == shown.phases[at] }
}

// Whether a parcel gives its town the lots of its first phases, as many and as soon as it did.
spec fn still_supplies(after: Parcel, before: Parcel, phases: Int) -> Bool {
  phases <= after.schedule.phases.size and every at in 0..phases {
    not after.is_given_up(at)
      and after.schedule.phases[at].lots == before.schedule.phases[at].lots
      and after.schedule.phase_ready(at) == before.schedule.phase_ready(at)
  }
}

// If the save would change the Lost figure in any way but the one that's `agreed`, this saves
// nothing, and returns the change to ask about.
pub fn save_parcel(
  edit board: Board,
  id: Int,
  entry: ParcelEntry,
  today: Day,
  agreed: LossChange?,
) -> LossChange? {
  spec stored = (old board).parcel(id)
  spec typed = entry.parcel(id, stored, month_of(today))

  // The figure stays as it was, unless just those two sums were agreed to.
  claim if stored is some(was) and is_open_or_abandoned(was, today) {
    board.parcel(id) is some(saved)
      and (lost_figure(saved, today) == lost_figure(was, today)
        or are_the_sums(agreed, was, saved, today))
  }

  // Whatever is done to the phases that were given up, the town has those that were kept.
  claim if stored is some(was) and was.abandoned_on is some(day) {
    kept = was.phases_kept_on(day)
    board.parcel(id) is some(saved)
      and (still_supplies(saved, was, kept) or not leaves_alone(entry, was, kept))
  }

  // It asks about the true sums, and only when it has to.
  claim if result is not none {
    identical(board, old board)
      and result != agreed
      and stored is some(was)
      and is_open_or_abandoned(was, today)
      and lost_figure(was, today) != lost_figure(typed, today)
      and are_the_sums(result, was, typed, today)
  }

  // Otherwise what was typed is saved, if its town is still there. No other parcel changes.
  claim if result is none and board.town(entry.town_id) is not none { board.parcel(id) == typed }
  claim every other: Int {
    other == id or board.parcel(other) == (old board).parcel(other)
  }

  now = month_of(today)
  after = entry.parcel(id, board.parcel(id), now)
  if board.parcel(id) is some(before) and (before.is_open(now) or not before.is_active()) {
    day = before.abandoned_on else today
    change = LossChange { before: before.exit_on(day).lost(), after: after.exit_on(day).lost() }
    if change.before != change.after and agreed != change { return change }
  }

  board.put_parcel(after)
  none
}
