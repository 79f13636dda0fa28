// What Save does in a parcel's form: the question about the loss, and the reasons for refusing.
import calls
import form_state
import widgets/dialog
import ../rules/parcel_entry { ParcelEntry }
import ../rules/saving { LossChange, Obstacle, save_parcel }
import ../state/clock
import ../state/editor
import ../state/followed_parcel { followed_parcel }
import ../state/plan
import ./words { dollars, lots }

// Saves the entry and closes the form, or else leaves the form as it was typed. The day can end
// while the question about the loss is open. If that changes the sums, it's asked again.
pub fn save(parcel: followed_parcel, entry: ParcelEntry) {
  var agreed: LossChange? = none
  loop {
    match try_to_save(parcel, entry, agreed) {
      none => return editor.close()
      some(:deleted) => return refuse_as_deleted()
      some(:town_deleted) => {
        parcel.hold_for_town(entry.town_id)
        fail calls.invalid(
          "That town was deleted in another tab. Choose another.",
          field: "town_id",
        )
      }
      some(:kept_phase_last(at, count)) => fail calls.invalid(kept_phase_reason(at, count))
      some(:loss_change(change)) => {
        if not await agree_to(change, parcel.id, entry.town_id) { return }
        agreed = change
      }
    }
  }
}

// Reading an Edit makes the form point out another tab's changes before it saves.
pub fn save_edit(parcel: followed_parcel, edited: calls.Edit<ParcelEntry>) {
  await save(parcel, form_state.typed(edited))
}

pub fn refuse_as_deleted() {
  fail calls.invalid("This parcel was deleted in another tab, so nothing was saved.")
}

fn try_to_save(parcel: followed_parcel, entry: ParcelEntry, agreed: LossChange?) -> Obstacle? {
  var obstacle: Obstacle? = none
  plan.change(board => {
    obstacle = save_parcel(edit board, parcel.id, parcel.is_new, entry, clock.today, agreed)
  })

  obstacle
}

fn kept_phase_reason(at: Int, count: Int) -> Text {
  "Saving would take phase {at + 1}'s {lots(count)} from the town, since an abandoned parcel never keeps its last phase. "
    + "A given-up phase has to stay after it."
}

// Asks, and returns whether the answer is yes. It fails if that answer is out of date.
fn agree_to(change: LossChange, parcel_id: Int, town_id: Int) -> Bool {
  asked_about = copy plan.saved.parcel(parcel_id)
  is_agreed = await dialog.confirm(
    "Change this parcel's loss?",
    detail: "Saving changes its Lost figure from {dollars(change.before)} to {dollars(change.after)}.",
    accept: "Save it",
    decline: "Keep editing",
    is_destructive: true,
  )

  if not is_agreed { return false }

  // The entry is from before the question, so it would undo what another tab has saved since. A
  // parcel that has gone is left for save_parcel to refuse.
  plan.catch_up()
  if plan.saved.parcel(parcel_id) is some(latest)
      and (latest != asked_about or plan.saved.town(town_id) is none) {
    fail calls.invalid(
      "The board changed meanwhile, so nothing was saved. Check the form, and save again."
    )
  }

  true
}
