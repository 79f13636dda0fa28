// The parcel that a form is open on, as other tabs change it or delete it.
import ../rules/parcel_entry { entry_for }
import ./plan

// The form shows the saved board, and so follows another tab's changes. In two cases it's held on
// the board that it last showed:
// - Its parcel has been deleted. Following would empty the fields.
// - A save was refused because the chosen town has been deleted. Following would clear that reason.
pub helper followed_parcel(parcel_id: Int) {
  pub live id = parcel_id
  pub var is_new = plan.saved.parcel(@id) is none
  pub live is_deleted = not @is_new and plan.saved.parcel(@id) is none

  var refused_town: Int? = none
  live is_held = @is_deleted or (@refused_town is some(town) and plan.saved.town(town) is none)

  var last_shown = plan.saved
  live shown = if @is_held { @last_shown } else { plan.saved }

  task remember_board {
    restart on @shown

    @last_shown = @shown
  }

  pub live entry = @shown.parcel(@id).map(entry_for)

  // A form that's held still offers any town that's new.
  pub live towns = @shown.towns + plan.saved.towns.filter(town => @shown.town(town.id) is none)

  pub fn hold_for_town(town_id: Int) { @refused_town = town_id }

  pub fn stop_holding_for_town() { @refused_town = none }

  // What the form is held for may be back, though this tab hasn't heard.
  pub fn catch_up_if_held() {
    if @is_held { plan.catch_up() }
  }
}
