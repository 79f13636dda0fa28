import calls
import widgets/dialog
import widgets/toasts
import ../rules/parcel { Name }
import ../rules/supply { Pace }
import ../rules/town_entry { TownEntry, TypedLots }
import ../state/clock
import ../state/editor
import ../state/plan

pub view TownForm(id: Int) {
  live town = plan.saved.town(id)
  live title = if @town is none { "Add a town" } else { "Edit town" }

  // The lots on offer follow the projection until the field is typed in. They're held from then on,
  // so that another tab or a new month can't change whether what was typed is a count.
  var held_offer: Int? = none
  live offered = @town.map(town => @held_offer else town.lots_in(plan.saved.parcels, clock.now))

  fn save(name: Name, stock: TypedLots, pace: Pace) {
    entry = TownEntry { name, pace, stock, offered: @offered }
    var is_too_many = false
    plan.change(board => match entry.town(id, board.town(id), clock.now) {
      some(saved) => board.put_town(saved)
      none => is_too_many = true
    })

    if is_too_many {
      fail calls.invalid("Give a whole number of lots.", field: "stock")
    }

    editor.close()
  }

  fn delete() {
    plan.change(board => board.remove_town(id))
    editor.close()
    toasts.show("The town and its parcels were deleted. Undo brings them back.")
  }

  <dialog.AlertDialog aria-label={@title} on.close={editor.dismiss()}>
    <form id={editor.form_id} on.submit={save(form)}>
      <h2>{@title}</h2>
      <label>"Name" <input name="name" value={@town?.name else ""} autofocus/></label>
      <label>
        "Finished lots"
        <input
          name="stock"
          aria-label="Finished lots"
          aria-describedby="stock-hint"
          inputmode="numeric"
          value={@offered}
          on.input={@held_offer = @offered}
        />
        <small id="stock-hint">
          "Those unsold when this month began, including any from finished parcels and phases."
        </small>
      </label>
      <label>
        "Homes sold a month" <input name="pace" inputmode="numeric" value={@town?.pace}/>
      </label>
      <footer>
        if @town is not none {
          <button type="button" class="ghost danger delete" on.click={delete()}>
            "Delete town"
          </button>
        }
        <button type="button" on.click={editor.close()}>"Cancel"</button>
        <button class="primary">"Save"</button>
      </footer>
    </form>
  </dialog.AlertDialog>
}
