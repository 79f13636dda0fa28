// Phases, compared with a slow model that writes out what's done in each month.
import ./calendar { last_day_of }
import ./examples { lengths, month, orchard }
import ./parcel { Parcel }
import ./schedule { Phase, Work }

type Few = Int where 0 <= it <= 3
type Travel = Int where -6 <= it <= 6
type Position = Int where 0 <= it <= 18

data Section { wait: Few, extra_months: Few, extra_lots: Few }
type Sections = List<Section> where 1 <= it.size <= 8

type Action =
  | pass_months(Few)
  | drag(Travel)
  | drag_end(Position, Travel)
  | abandon
  | abandon_as_of(Travel)
  | restore

// A stage, a wait or a phase. Only a phase has lots, and only a wait has no cost.
data Piece { months: Int, planned: Int, cost: Int = 0, lots: Int = 0 }

// Months are numbered from the offer's.
type Model { pieces: List<Piece>, now: Int, abandoned: Int? = none }

// Which piece each month goes to.
fn Model.calendar(self) -> List<Int> {
  var months = List<Int>()
  for i, piece in @pieces { months.append(List.filled(piece.months, i)) }
  months
}

fn Model.past(self, until: Int) -> List<Int> { @calendar()[..min(until, @calendar().size)] }

fn Model.is_over(self, i: Int, until: Int) -> Bool {
  @past(until).count(it => it == i) == @pieces[i].months
}

fn Model.spent(self) -> Int {
  var spent = 0
  for i, piece in @pieces {
    parts = if @is_over(i, @now) { piece.planned } else { @past(@now).count(it => it == i) }
    spent += piece.cost * min(parts, piece.planned) / piece.planned
  }

  spent
}

fn Model.lots_by(self, until: Int) -> Int {
  var lots = 0
  for i, piece in @pieces {
    if @is_over(i, min(until, @abandoned else until)) { lots += piece.lots }
  }

  lots
}

// A change is allowed if it leaves the past alone, and neither finishes any work nor reopens it.
fn Model.changed(self, i: Int, months: Int) -> Model? {
  is_wait = @pieces[i].cost == 0
  var after = copy self
  after.pieces[i].months += months
  if after.pieces[i].months < (if is_wait { 0 } else { 1 }) or after.pieces[i].months > 120 {
    return none
  }

  if after.past(@now) != @past(@now) { return none }
  if not is_wait and after.is_over(i, @now) != @is_over(i, @now) { return none }
  after
}

fn Model.drag_end(edit self, i: Int, months: Int) {
  if @abandoned is not none { return }
  for _ in 0..months.abs() { self = @changed(i, months / months.abs()) else break }
}

fn Model.drag(edit self, months: Int) {
  current = @calendar().get(@now) else return
  is_later_phase = current > 4 and @pieces[current].lots > 0
  is_held = is_later_phase and not @past(@now).has(current)
  @drag_end(if is_held { current - 1 } else { current }, months)
}

// It has to be open still. The month can't be ahead, or one that takes lots from the town.
fn Model.abandon(edit self, month: Int) {
  if @abandoned is not none or @now >= @calendar().size or month > @now { return }
  if @lots_by(month) == @lots_by(@now) { @abandoned = month }
}

fn parcel_with(sections: Sections) -> Parcel {
  var parcel = orchard()
  parcel.schedule.phases = List.filled_by(sections.size, id => {
    (section, months) = (sections[id], sections[id].extra_months + 1)
    Phase {
      id,
      wait: if id == 0 { 0 } else { section.wait },
      lots: section.extra_lots + 1,
      work: Work { planned: months, months, cost: 1_000 * id + 1_001 },
    }
  })

  parcel
}

fn model_of(parcel: Parcel, now: Int) -> Model {
  var pieces = parcel.schedule.stages.map(it => Piece {
    months: it.months,
    planned: it.planned,
    cost: it.cost,
  })

  for at, phase in parcel.schedule.phases {
    work = phase.work
    if at > 0 { pieces.push(Piece { months: phase.wait, planned: 1 }) }
    pieces.push(Piece {
      months: work.months,
      planned: work.planned,
      cost: work.cost,
      lots: phase.lots,
    })
  }

  Model { pieces, now }
}

test "phases agree with a plain model, whatever is done to them" (
  sections: Sections,
  actions: List<Action>,
) {
  start = month("2026-12")
  var parcel = parcel_with(sections), model = model_of(parcel, each(7, 12))
  for action in actions {
    today = last_day_of(start + model.now)
    match action {
      :pass_months(count) => model.now += count
      :drag(months) => {
        parcel.delay(:whole, months, start + model.now)
        model.drag(months)
      }
      :drag_end(position, months) => {
        i = position % model.pieces.size
        parcel.delay(:end_of(parcel.schedule.steps()[i]), months, start + model.now)
        model.drag_end(i, months)
      }
      :abandon => {
        parcel.abandon(today, today)
        model.abandon(model.now)
      }
      :abandon_as_of(months) => {
        parcel.abandon(last_day_of(start + model.now + months), today)
        model.abandon(model.now + months)
      }
      :restore => {
        parcel.abandoned_on = none
        model.abandoned = none
      }
    }

    expect lengths(parcel.schedule) == model.pieces.map(it => it.months)
    expect parcel.schedule.spent_before(start + model.now) == model.spent()
    expect parcel.abandoned_on == model.abandoned.map(it => last_day_of(start + it))
    if parcel.abandoned_on is some(day) {
      expect (parcel.kept_on(day)?.lots else 0) == model.lots_by(model.now)
    }
  }

  for i in 1..model.calendar().size + 2 {
    expect parcel.lots_arriving(start + i) == model.lots_by(i) - model.lots_by(i - 1)
  }
}
