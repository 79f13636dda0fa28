// The form for a parcel. It's the only place where a contract's dates can be changed.
import calls
import editing { Draft }
import form_state
import icons { Icon }
import page
import widgets/dialog
import widgets/toasts
import ../rules/board { Board }
import ../rules/calendar { Month, year_month }
import ../rules/contract { Contract }
import ../rules/parcel_entry { ParcelEntry, PhaseEntry, WorkEntry, entry_for }
import ../rules/saving { LossChange, Obstacle, save_parcel }
import ../rules/schedule { Length, Stage, max_phases }
import ../state/clock
import ../state/editor
import ../state/half_typed
import ../state/plan
import ./date_inputs { DayInput, MonthInput }
import ./money_input { MoneyInput }
import ./words { dollars, lots }

const usual_months: List<Length> = [1, 3, 9, 1]
const usual_site_work = WorkEntry { months: 9, cost: 0 }
const save_id = "save-parcel"
const deleted_reason = "This parcel was deleted in another tab, so nothing was saved."
const town_deleted_reason = "That town was deleted in another tab. Choose another."

fn suggest(edit draft: Draft<ParcelEntry?>, board: Board, now: Month) {
  if board.towns.first() is some(town) { draft.town_id.set(town.id) }
  draft.start.set(year_month(now))
  draft.stages.set(usual_months.map(months => WorkEntry { months, cost: 0 }))
  add_phase(edit draft.phases, 0)
}

fn add_phase(edit phases: Draft<List<PhaseEntry>>, id: Int) {
  edit phase = phases.add()
  phase.id.set(id)
  phase.wait.set(0)
  phase.work.set(usual_site_work)
}

fn ask(change: LossChange) -> Bool {
  await dialog.confirm(
    "Change this parcel's loss?",
    detail: "Saving changes its Lost figure from {dollars(change.before)} to {dollars(change.after)}.",
    accept: "Save it",
    decline: "Keep editing",
    is_destructive: true,
  )
}

fn kept_phase_reason(at: Int, count: Int) -> Text {
  "Saving would take phase {at + 1}'s {lots(count)} from the town, since an abandoned parcel never keeps its last phase. "
    + "A given-up phase has to stay after it."
}

pub view ParcelForm(id: Int) {
  var is_new = plan.saved.parcel(id) is none
  live is_deleted = not @is_new and plan.saved.parcel(id) is none

  // The town that a save found to be deleted, until another is chosen.
  var refused_town: Int? = none
  live is_town_deleted = @refused_town is some(town_id) and plan.saved.town(town_id) is none

  // The form follows another tab's changes, but stays as it was while its parcel or that town is
  // deleted. Following would clear the reason under Town. It still offers any town that's new.
  var last_followed = plan.saved
  live followed = if @is_deleted or @is_town_deleted { @last_followed } else { plan.saved }
  live towns = @followed.towns + plan.saved.towns.filter(town => @followed.town(town.id) is none)
  live latest = @followed.parcel(id).map(entry_for)

  task remember_board {
    restart on @followed

    @last_followed = @followed
  }

  var draft =
    Draft.of(@latest).preset((edit new) => if @is_new { suggest(edit new, plan.saved, clock.now) })
  live title = if @is_new { "Add a parcel" } else { "Edit parcel" }

  // The day can end while the question is open. If that changes the sums, it's asked again.
  fn save(entry: ParcelEntry) {
    var agreed: LossChange? = none
    loop {
      var obstacle: Obstacle? = none
      plan.change(
        board => obstacle = save_parcel(edit board, id, @is_new, entry, clock.today, agreed)
      )
      change = match obstacle {
        none => return editor.close()
        some(:deleted) => fail calls.invalid(deleted_reason)
        some(:town_deleted) => {
          @refused_town = entry.town_id
          fail calls.invalid(town_deleted_reason, field: "town_id")
        }
        some(:kept_phase_last(at, count)) => fail calls.invalid(kept_phase_reason(at, count))
        some(:loss_change(sums)) => sums
      }

      asked_about = copy plan.saved.parcel(id)
      if not await ask(change) { return }

      // The entry is from before the question, so it would undo what another tab has saved since.
      plan.catch_up()
      if @is_deleted { fail calls.invalid(deleted_reason) }
      if plan.saved.parcel(id) != asked_about or plan.saved.town(entry.town_id) is none {
        fail calls.invalid(
          "The board changed meanwhile, so nothing was saved. Check the form, and save again."
        )
      }

      agreed = change
    }
  }

  // Reading an Edit makes the form point out another tab's changes before it saves.
  fn update(edited: calls.Edit<ParcelEntry>) { await save(form_state.typed(edited)) }

  // How much wider than the form its dialog was, with any scroll bar, before reasons were shown.
  var frame_width = 0.0

  fn measure_frame() {
    if page.exists(".field-error, .form-error") { return }
    dialog_box = page.rect(".parcel-form") else return
    form_box = page.rect(".parcel-form form") else return
    @frame_width = dialog_box.width - form_box.width
  }

  // The parcel or the town may be back, unheard. If on.submit did this before it read the form, the
  // browser's messages for the fields would replace the form's.
  fn press_save() {
    measure_frame()
    half_typed.note_click(save_id)
    if @is_deleted or @is_town_deleted { plan.catch_up() }
  }

  fn delete() {
    plan.change(board => board.remove_parcel(id))
    editor.close()
    toasts.show("The parcel was deleted. Undo brings it back.")
  }

  <dialog.AlertDialog class="parcel-form" aria-label={@title} on.close={editor.dismiss()}>
    <form
      id={editor.form_id}
      edits={edit @draft}
      key={id}
      style.--frame-width="{@frame_width}px"
      on.submit={
        if @is_deleted {
          fail calls.invalid(deleted_reason)
        } else if @is_new {
          await save(form)
        } else {
          await update(form)
        }
      }
    >
      <h2>{@title}</h2>
      <div class="fields basics">
        <Field label="Name"><input value={edit @draft.name} autofocus/></Field>
        <Field label="Town">
          <select value={edit @draft.town_id} on.change={@refused_town = none}>
            for town in @towns { <option value={town.id}>{town.name}</option> }
          </select>
        </Field>
        <Field label="Offer starts"><MonthInput month={edit @draft.start}/></Field>
      </div>
      <StageFields draft={edit @draft}/>
      <PhaseFields phases={edit @draft.phases}/>
      if not @is_new { <MistakeBox is_mistake={edit @draft.is_mistake}/> }
      <ContractFields contract={edit @draft.contract}/>
      <footer>
        if not @is_new {
          <button type="button" class="ghost danger delete" on.click={delete()}>
            "Delete parcel"
          </button>
        }
        <button type="button" on.click={editor.close()}>"Cancel"</button>
        <button
          id={save_id}
          class="primary"
          on.mousedown={half_typed.note_press()}
          on.click={press_save()}
        >
          "Save"
        </button>
      </footer>
    </form>
  </dialog.AlertDialog>
}

// The form puts a field's reason just after its label, so the two share one cell of the grid.
view Field(label: Str, children: view(), ...div) {
  <div class="cell" ...><label>{label} children()</label></div>
}

view StageFields(edit draft: Draft<ParcelEntry?>) {
  <div class="fields stages">
    for i, stage in Stage.all key i {
      <div class="stage">
        <b class="stage-{stage.name}">{stage.label}</b>
        <WorkFields name={stage.label} work={edit @draft.stages[i]}/>
      </div>
    }
  </div>
  <small class="muted">"A stage's cost is its fees and work, without the price of the land."</small>
}

// A parcel's only phase is just its site work, and is labeled so.
view PhaseFields(edit phases: Draft<List<PhaseEntry>>) {
  // The phase that was added last, whose first field gets the focus.
  var added: Int? = none

  fn add() {
    id = editor.new_id()
    add_phase(edit @phases, id)
    @added = id
  }

  <div class="phases" tabindex="-1" form-part={edit @phases}>
    for i, phase in @phases {
      name = if @phases.size == 1 { "Site work" } else { "Phase {i + 1}" }
      <div class="fields phase">
        <b class="stage-site_work">{name}</b>
        if i > 0 {
          <Field label="Wait (months)">
            <input
              inputmode="numeric"
              aria-label="{name} wait"
              autofocus={phase.id.value() == @added}
              value={edit @phases[i].wait}
            />
          </Field>
        }
        <Field class="lots" label="Lots">
          <input
            inputmode="numeric"
            aria-label={if @phases.size == 1 { "Lots" } else { "{name} lots" }}
            value={edit @phases[i].lots}
          />
        </Field>
        <WorkFields name={name} work={edit @phases[i].work}/>
        if i > 0 {
          <button
            type="button"
            class="ghost icon"
            aria-label="Remove phase {i + 1}"
            on.click={if event.click_count < 2 { _ = @phases.remove(i) }}
          >
            <Icon name={icons.trash}/>
          </button>
        }
      </div>
    }
    <div class="row">
      <button type="button" class="small" disabled={@phases.size >= max_phases} on.click={add()}>
        "Add a phase"
      </button>
      <small class="muted">
        "Up to {max_phases} phases. Each one's wait runs from the end of the one before."
      </small>
    </div>
  </div>
}

view WorkFields(name: Str, edit work: Draft<WorkEntry>) {
  <Field label="Months">
    <input inputmode="numeric" aria-label="{name} months" value={edit @work.months}/>
  </Field>
  <Field label="Cost ($)"><MoneyInput aria-label="{name} cost" amount={edit @work.cost}/></Field>
}

view MistakeBox(edit is_mistake: Draft<Bool>) {
  <div class="mistake">
    <label>
      <input type="checkbox" aria-describedby="mistake-hint" checked={edit @is_mistake}/>
      "The old length was a mistake"
    </label>
    <small id="mistake-hint" class="muted">
      "Tick this to spread a retyped stage's or phase's cost anew, even over the months that are past."
    </small>
  </div>
}

view ContractFields(edit contract: Draft<Contract>) {
  <h3>"Contract"</h3>
  <div class="fields">
    <Field label="Land price ($)"><MoneyInput amount={edit @contract.price}/></Field>
    <Field label="Must close by"><DayInput day={edit @contract.close_by}/></Field>
  </div>
  for i, _ in @contract.deposits key i {
    <div class="fields deposit">
      <Field label="Deposit {i + 1} ($)">
        <MoneyInput amount={edit @contract.deposits[i].amount}/>
      </Field>
      <Field label="Due">
        <DayInput aria-label="Deposit {i + 1} due" day={edit @contract.deposits[i].due}/>
      </Field>
      <Field label="Nonrefundable from">
        <DayInput
          aria-label="Deposit {i + 1} nonrefundable from"
          day={edit @contract.deposits[i].nonrefundable_from}
        />
      </Field>
      // The next row moves up under the pointer, so the second half of a double click is ignored.
      <button
        type="button"
        class="ghost icon"
        aria-label="Remove deposit {i + 1}"
        on.click={if event.click_count < 2 { _ = @contract.deposits.remove(i) }}
      >
        <Icon name={icons.trash}/>
      </button>
    </div>
  }
  <div class="row">
    <button type="button" class="small" on.click={_ = @contract.deposits.add()}>
      "Add a deposit"
    </button>
    <small class="muted">"Deposits count toward the price."</small>
  </div>
}
