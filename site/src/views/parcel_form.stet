// The form for a parcel. It's the only place where a contract's dates can be changed.
import calls
import editing { Draft }
import form_state
import page
import widgets/dialog
import widgets/toasts
import ../rules/parcel_entry { ParcelEntry }
import ../rules/saving { LossChange, Obstacle, save_parcel }
import ../state/clock
import ../state/editor
import ../state/followed_parcel { followed_parcel }
import ../state/half_typed
import ../state/plan
import ./parcel_fields { ParcelFields, suggest }
import ./words { dollars, lots }

const save_id = "save-parcel"
const deleted_reason = "This parcel was deleted in another tab, so nothing was saved."
const town_deleted_reason = "That town was deleted in another tab. Choose another."

fn ask(change: LossChange) -> Bool {
  await dialog.confirm(
    "Change this parcel's loss?",
    detail: "Saving changes its Lost figure from {dollars(change.before)} to {dollars(change.after)}.",
    accept: "Save it",
    decline: "Keep editing",
    is_destructive: true,
  )
}

fn kept_phase_reason(at: Int, count: Int) -> Text {
  "Saving would take phase {at + 1}'s {lots(count)} from the town, since an abandoned parcel never keeps its last phase. "
    + "A given-up phase has to stay after it."
}

pub view ParcelForm(id: Int) {
  live parcel = followed_parcel(id)
  live title = if @parcel.is_new { "Add a parcel" } else { "Edit parcel" }

  var draft = Draft.of(@parcel.entry).preset((edit new) => {
    if @parcel.is_new { suggest(edit new, plan.saved, clock.now) }
  })

  // The day can end while the question is open. If that changes the sums, it's asked again.
  fn save(entry: ParcelEntry) {
    var agreed: LossChange? = none
    loop {
      var obstacle: Obstacle? = none
      plan.change(
        board => obstacle = save_parcel(edit board, id, @parcel.is_new, entry, clock.today, agreed)
      )
      change = match obstacle {
        none => return editor.close()
        some(:deleted) => fail calls.invalid(deleted_reason)
        some(:town_deleted) => {
          @parcel.hold_for_town(entry.town_id)
          fail calls.invalid(town_deleted_reason, field: "town_id")
        }
        some(:kept_phase_last(at, count)) => fail calls.invalid(kept_phase_reason(at, count))
        some(:loss_change(sums)) => sums
      }

      asked_about = copy plan.saved.parcel(id)
      if not await ask(change) { return }

      // The entry is from before the question, so it would undo what another tab has saved since.
      plan.catch_up()
      if @parcel.is_deleted { fail calls.invalid(deleted_reason) }
      if plan.saved.parcel(id) != asked_about or plan.saved.town(entry.town_id) is none {
        fail calls.invalid(
          "The board changed meanwhile, so nothing was saved. Check the form, and save again."
        )
      }

      agreed = change
    }
  }

  // Reading an Edit makes the form point out another tab's changes before it saves.
  fn update(edited: calls.Edit<ParcelEntry>) { await save(form_state.typed(edited)) }

  // How much wider than the form its dialog was, with any scroll bar, before reasons were shown.
  var frame_width = 0.0

  fn measure_frame() {
    if page.exists(".field-error, .form-error") { return }
    dialog_box = page.rect(".parcel-form") else return
    form_box = page.rect(".parcel-form form") else return
    @frame_width = dialog_box.width - form_box.width
  }

  // The parcel or the town may be back, unheard. If on.submit did this before it read the form, the
  // browser's messages for the fields would replace the form's.
  fn press_save() {
    measure_frame()
    half_typed.note_click(save_id)
    @parcel.catch_up_if_held()
  }

  fn delete() {
    plan.change(board => board.remove_parcel(id))
    editor.close()
    toasts.show("The parcel was deleted. Undo brings it back.")
  }

  <dialog.AlertDialog class="parcel-form" aria-label={@title} on.close={editor.dismiss()}>
    <form
      id={editor.form_id}
      edits={edit @draft}
      key={id}
      style.--frame-width="{@frame_width}px"
      on.submit={
        if @parcel.is_deleted {
          fail calls.invalid(deleted_reason)
        } else if @parcel.is_new {
          await save(form)
        } else {
          await update(form)
        }
      }
    >
      <h2>{@title}</h2>
      <ParcelFields
        draft={edit @draft}
        towns={@parcel.towns}
        is_new={@parcel.is_new}
        on.choose_town={@parcel.stop_holding_for_town()}
      />
      <footer>
        if not @parcel.is_new {
          <button type="button" class="ghost danger delete" on.click={delete()}>
            "Delete parcel"
          </button>
        }
        <button type="button" on.click={editor.close()}>"Cancel"</button>
        <button
          id={save_id}
          class="primary"
          on.mousedown={half_typed.note_press()}
          on.click={press_save()}
        >
          "Save"
        </button>
      </footer>
    </form>
  </dialog.AlertDialog>
}
