// The form for a parcel. It's the only place where a contract's dates can be changed.
import calls
import editing { Draft }
import form_state
import page
import widgets/dialog
import widgets/toasts
import ../rules/parcel_entry { ParcelEntry, entry_for }
import ../rules/saving { LossChange, Obstacle, save_parcel }
import ../state/clock
import ../state/editor
import ../state/half_typed
import ../state/plan
import ./parcel_fields { ParcelFields, suggest }
import ./words { dollars, lots }

const save_id = "save-parcel"
const deleted_reason = "This parcel was deleted in another tab, so nothing was saved."
const town_deleted_reason = "That town was deleted in another tab. Choose another."

fn ask(change: LossChange) -> Bool {
  await dialog.confirm(
    "Change this parcel's loss?",
    detail: "Saving changes its Lost figure from {dollars(change.before)} to {dollars(change.after)}.",
    accept: "Save it",
    decline: "Keep editing",
    is_destructive: true,
  )
}

fn kept_phase_reason(at: Int, count: Int) -> Text {
  "Saving would take phase {at + 1}'s {lots(count)} from the town, since an abandoned parcel never keeps its last phase. "
    + "A given-up phase has to stay after it."
}

pub view ParcelForm(id: Int) {
  var is_new = plan.saved.parcel(id) is none
  live is_deleted = not @is_new and plan.saved.parcel(id) is none

  // The town that a save found to be deleted, until another is chosen.
  var refused_town: Int? = none
  live is_town_deleted = @refused_town is some(town_id) and plan.saved.town(town_id) is none

  // The form follows another tab's changes, but stays as it was while its parcel or that town is
  // deleted. Following would clear the reason under Town. It still offers any town that's new.
  var last_followed = plan.saved
  live followed = if @is_deleted or @is_town_deleted { @last_followed } else { plan.saved }
  live towns = @followed.towns + plan.saved.towns.filter(town => @followed.town(town.id) is none)
  live latest = @followed.parcel(id).map(entry_for)

  task remember_board {
    restart on @followed

    @last_followed = @followed
  }

  var draft =
    Draft.of(@latest).preset((edit new) => if @is_new { suggest(edit new, plan.saved, clock.now) })
  live title = if @is_new { "Add a parcel" } else { "Edit parcel" }

  // The day can end while the question is open. If that changes the sums, it's asked again.
  fn save(entry: ParcelEntry) {
    var agreed: LossChange? = none
    loop {
      var obstacle: Obstacle? = none
      plan.change(
        board => obstacle = save_parcel(edit board, id, @is_new, entry, clock.today, agreed)
      )
      change = match obstacle {
        none => return editor.close()
        some(:deleted) => fail calls.invalid(deleted_reason)
        some(:town_deleted) => {
          @refused_town = entry.town_id
          fail calls.invalid(town_deleted_reason, field: "town_id")
        }
        some(:kept_phase_last(at, count)) => fail calls.invalid(kept_phase_reason(at, count))
        some(:loss_change(sums)) => sums
      }

      asked_about = copy plan.saved.parcel(id)
      if not await ask(change) { return }

      // The entry is from before the question, so it would undo what another tab has saved since.
      plan.catch_up()
      if @is_deleted { fail calls.invalid(deleted_reason) }
      if plan.saved.parcel(id) != asked_about or plan.saved.town(entry.town_id) is none {
        fail calls.invalid(
          "The board changed meanwhile, so nothing was saved. Check the form, and save again."
        )
      }

      agreed = change
    }
  }

  // Reading an Edit makes the form point out another tab's changes before it saves.
  fn update(edited: calls.Edit<ParcelEntry>) { await save(form_state.typed(edited)) }

  // How much wider than the form its dialog was, with any scroll bar, before reasons were shown.
  var frame_width = 0.0

  fn measure_frame() {
    if page.exists(".field-error, .form-error") { return }
    dialog_box = page.rect(".parcel-form") else return
    form_box = page.rect(".parcel-form form") else return
    @frame_width = dialog_box.width - form_box.width
  }

  // The parcel or the town may be back, unheard. If on.submit did this before it read the form, the
  // browser's messages for the fields would replace the form's.
  fn press_save() {
    measure_frame()
    half_typed.note_click(save_id)
    if @is_deleted or @is_town_deleted { plan.catch_up() }
  }

  fn delete() {
    plan.change(board => board.remove_parcel(id))
    editor.close()
    toasts.show("The parcel was deleted. Undo brings it back.")
  }

  <dialog.AlertDialog class="parcel-form" aria-label={@title} on.close={editor.dismiss()}>
    <form
      id={editor.form_id}
      edits={edit @draft}
      key={id}
      style.--frame-width="{@frame_width}px"
      on.submit={
        if @is_deleted {
          fail calls.invalid(deleted_reason)
        } else if @is_new {
          await save(form)
        } else {
          await update(form)
        }
      }
    >
      <h2>{@title}</h2>
      <ParcelFields
        draft={edit @draft}
        towns={@towns}
        is_new={@is_new}
        on.choose_town={@refused_town = none}
      />
      <footer>
        if not @is_new {
          <button type="button" class="ghost danger delete" on.click={delete()}>
            "Delete parcel"
          </button>
        }
        <button type="button" on.click={editor.close()}>"Cancel"</button>
        <button
          id={save_id}
          class="primary"
          on.mousedown={half_typed.note_press()}
          on.click={press_save()}
        >
          "Save"
        </button>
      </footer>
    </form>
  </dialog.AlertDialog>
}
