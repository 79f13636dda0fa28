// The form for a parcel. It's the only place where a contract's dates can be changed.
import editing { Draft }
import widgets/toasts
import ../state/clock
import ../state/editor
import ../state/followed_parcel { followed_parcel }
import ../state/plan
import ./date_inputs { SubmitButton }
import ./parcel_fields { ParcelFields, suggest }
import ./parcel_saving { refuse_as_deleted, save, save_edit }
import ./steady_dialog { SteadyDialog }

pub view ParcelForm(id: Int) {
  live parcel = followed_parcel(id)
  live title = if @parcel.is_new { "Add a parcel" } else { "Edit parcel" }

  var draft = Draft.of(@parcel.entry).preset((edit new) => {
    if @parcel.is_new { suggest(edit new, plan.saved, clock.now) }
  })

  fn delete() {
    plan.change(board => board.remove_parcel(id))
    editor.close()
    toasts.show("The parcel was deleted. Undo brings it back.")
  }

  <SteadyDialog class="parcel-form" aria-label={@title} on.close={editor.dismiss()}>
    <form
      id={editor.form_id}
      edits={edit @draft}
      key={id}
      on.submit={
        // Reading the form can stop the press for a field's sake, which is no use without a parcel.
        if @parcel.is_deleted {
          refuse_as_deleted()
        } else if @parcel.is_new {
          await save(@parcel, form)
        } else {
          await save_edit(@parcel, form)
        }
      }
    >
      <h2>{@title}</h2>
      <ParcelFields
        draft={edit @draft}
        towns={@parcel.towns}
        is_new={@parcel.is_new}
        on.choose_town={@parcel.stop_holding_for_town()}
      />
      <footer>
        if not @parcel.is_new {
          <button type="button" class="ghost danger delete" on.click={delete()}>
            "Delete parcel"
          </button>
        }
        <button type="button" on.click={editor.close()}>"Cancel"</button>
        // If on.submit caught up before it read the form, the browser's messages for the fields
        // would replace the form's.
        <SubmitButton id="save-parcel" class="primary" on.click={@parcel.catch_up_if_held()}>
          "Save"
        </SubmitButton>
      </footer>
    </form>
  </SteadyDialog>
}
