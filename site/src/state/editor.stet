// Which form is open. A new town or parcel gets its id as the form opens, so saving twice can't
// add it twice. The id is random so that two tabs don't choose the same one.
import form_state
import router
import widgets/dialog

pub type Form = town(id: Int) | parcel(id: Int)

pub var open: Form? = none

// The id of whichever form is open.
pub const form_id = "editor"

live has_typing = form_state.is_dirty(form_id)

pub fn new_id() -> Int { Random.below(1 << 50) }

pub fn add_town() { @open = :town(new_id()) }

pub fn edit_town(id: Int) { @open = :town(id) }

pub fn add_parcel() { @open = :parcel(new_id()) }

pub fn edit_parcel(id: Int) { @open = :parcel(id) }

pub fn close() { @open = none }

// Escape is easily pressed by habit, and Undo can't bring back what was never saved.
pub action dismiss() {
  skip if running

  if not @has_typing { return close() }
  should_discard = await dialog.confirm(
    "Discard what you typed?",
    accept: "Discard",
    decline: "Keep editing",
    is_destructive: true,
  )

  if should_discard { close() }
}

task ask_before_reloading {
  run while @has_typing

  await router.ask_before_leaving("Leave without saving?")
}
