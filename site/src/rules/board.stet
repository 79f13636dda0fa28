// All the towns and their parcels. This is the value that's saved.
import json { Json }
import ./calendar { Day, EnteredMonth, Month, month_of }
import ./cash { totals }
import ./parcel { Grip, Parcel }
import ./supply { Town, available_in }

// Each parcel is listed once and is in exactly one town, so no two towns can sell its lots.
pub type Board { pub readonly towns: List<Town>, pub readonly parcels: List<Parcel> }
  // allow(slow-guard): A builder has tens of towns at most.
  claim every i, a in @towns {
    every j, b in @towns { i == j or a.id != b.id }
  }
  // allow(slow-guard): Parcels are entered by hand, so there are few.
  claim every i, a in @parcels {
    every j, b in @parcels { i == j or a.id != b.id }
  }
  // allow(slow-guard): Both lists are short.
  claim every parcel in @parcels {
    any town in @towns { town.id == parcel.town_id }
  }
  // Nothing that's done to a parcel changes a town's count or its pace.
  claim every method except [put_town, remove_town] { @towns == old @towns }
  // A contract changes only when its parcel is replaced or deleted.
  claim every method except [put_parcel, remove_parcel, remove_town] {
    @parcels.size == old @parcels.size and every i, before in old @parcels {
      @parcels[i].id == before.id and @parcels[i].contract == before.contract
    }
  }
  // An abandoned parcel stays as it was left, until it's restored, replaced or deleted.
  claim every method except [restore, put_parcel, remove_parcel, remove_town] {
    every i, before in old @parcels { before.abandoned_on is none or @parcels[i] == before }
  }

pub Board is Json { is_saved = true }

pub fn Board.new() -> Board { Board { towns: [], parcels: [] } }

pub fn Board.town(self, id: Int) -> Town? {
  claim every town in @towns {
    if town.id == id { result == town }
  }

  claim if result is some(town) { town.id == id and @towns.has(town) }

  @towns.first_where(town => town.id == id)
}

pub fn Board.parcel(self, id: Int) -> Parcel? {
  claim every parcel in @parcels {
    if parcel.id == id { result == parcel }
  }

  claim if result is some(parcel) { parcel.id == id and @parcels.has(parcel) }

  @parcels.first_where(parcel => parcel.id == id)
}

pub fn Board.parcels_in(self, town_id: Int) -> List<Parcel> {
  claim every parcel in @parcels { result.has(parcel) == (parcel.town_id == town_id) }

  @parcels.filter(parcel => parcel.town_id == town_id)
}

// Some views project a town from all the parcels, and some from just its own.
pub proof fn other_towns_supply_nothing(board: Board, town: Town, month: Month) {
  claim available_in(town, board.parcels_in(town.id), month)
    == available_in(town, board.parcels, month)
}

// Adds a town, or replaces the one that has its id.
pub fn Board.put_town(edit self, town: Town) {
  claim every id: Int {
    @town(id) == if id == town.id { some(town) } else { (old self).town(id) }
  }

  claim @parcels == old @parcels

  if @towns.find_where(other => other.id == town.id) is some(at) {
    @towns[at] = town
  } else {
    @towns.push(town)
  }
}

// Adds a parcel, or replaces the one that has its id. Returns false if its town has gone.
pub fn Board.put_parcel(edit self, parcel: Parcel) -> ignorable Bool {
  claim result == (@town(parcel.town_id) is not none)
  claim every id: Int {
    @parcel(id) == if result and id == parcel.id { some(parcel) } else { (old self).parcel(id) }
  }

  if not @towns.any(town => town.id == parcel.town_id) { return false }
  if @parcels.find_where(other => other.id == parcel.id) is some(at) {
    @parcels[at] = parcel
  } else {
    @parcels.push(parcel)
  }

  true
}

pub fn Board.remove_parcel(edit self, id: Int) {
  claim @parcels == (old @parcels).filter(parcel => parcel.id != id)

  @parcels.retain(parcel => parcel.id != id)
}

pub fn Board.remove_town(edit self, id: Int) {
  claim @towns == (old @towns).filter(town => town.id != id)
  claim @parcels == (old @parcels).filter(parcel => parcel.town_id != id)

  @parcels.retain(parcel => parcel.town_id != id)
  @towns.retain(town => town.id != id)
}

pub fn Board.delay(edit self, id: Int, grip: Grip, months: Int, now: EnteredMonth) {
  // No contract on the board changes, and no other parcel moves.
  claim @parcels.size == old @parcels.size
  claim every i, before in old @parcels {
    @parcels[i].contract == before.contract and (before.id == id or @parcels[i] == before)
  }

  claim every i, before in old @parcels {
    if before.id == id { @parcels[i].is_delayed(before, grip, months, now) }
  }

  // Trying a move changes none of today's totals.
  claim every today: Day {
    if month_of(today) == now { totals(@parcels, today) == totals(old @parcels, today) }
  }

  at = @parcels.find_where(parcel => parcel.id == id) else return
  @parcels[at].delay(grip, months, now)
}

pub fn Board.abandon(edit self, id: Int, day: Day, today: Day) {
  claim every i, before in old @parcels {
    @parcels[i] == if before.id == id { before.as_abandoned(day, today) } else { before }
  }

  // Just what was committed to the parcel that day is lost, so no dollar is counted twice or
  // dropped.
  claim if (old self).parcel(id) is some(parcel) and parcel.can_be_abandoned(day, today) {
    totals(@parcels, today).lost == totals(old @parcels, today).lost + parcel.loss_on(day)
  }

  at = @parcels.find_where(parcel => parcel.id == id) else return
  @parcels[at].abandon(day, today)
}

pub fn Board.restore(edit self, id: Int) {
  claim every i, before in old @parcels {
    @parcels[i] == if before.id == id { Parcel { ..before, abandoned_on: none } } else { before }
  }

  // No phase's lots are taken from its town.
  claim every i, before in old @parcels {
    every at in 0..before.schedule.phases.size {
      before.is_given_up(at) or not @parcels[i].is_given_up(at)
    }
  }

  at = @parcels.find_where(parcel => parcel.id == id) else return
  @parcels[at].abandoned_on = none
}
