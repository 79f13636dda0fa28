// The fields of a parcel's form, and what a new parcel's start with.
import editing { Draft }
import icons { Icon }
import ../rules/board { Board }
import ../rules/calendar { Month, year_month }
import ../rules/contract { Contract }
import ../rules/parcel_entry { ParcelEntry, PhaseEntry, WorkEntry }
import ../rules/schedule { Length, Stage, max_phases }
import ../rules/supply { Town }
import ../state/editor
import ./date_inputs { DayInput, MonthInput }
import ./money_input { MoneyInput }
import ./words

const usual_months: List<Length> = [1, 3, 9, 1]
const usual_site_work = WorkEntry { months: 9, cost: 0 }

pub fn suggest(edit draft: Draft<ParcelEntry?>, board: Board, now: Month) {
  if board.towns.first() is some(town) { draft.town_id.set(town.id) }
  draft.start.set(year_month(now))
  draft.stages.set(usual_months.map(months => WorkEntry { months, cost: 0 }))
  add_phase(edit draft.phases, 0)
}

fn add_phase(edit phases: Draft<List<PhaseEntry>>, id: Int) {
  edit phase = phases.add()
  phase.id.set(id)
  phase.wait.set(0)
  phase.work.set(usual_site_work)
}

pub view ParcelFields(
  edit draft: Draft<ParcelEntry?>,
  towns: [Town],
  is_new: Bool,
  on.choose_town,
) {
  <div class="fields basics">
    <Field label="Name"><input value={edit @draft.name} autofocus/></Field>
    <Field label="Town">
      <select value={edit @draft.town_id} on.change={on.choose_town()}>
        for town in towns { <option value={town.id}>{town.name}</option> }
      </select>
    </Field>
    <Field label="Offer starts"><MonthInput month={edit @draft.start}/></Field>
  </div>
  <StageFields draft={edit @draft}/>
  <PhaseFields phases={edit @draft.phases}/>
  if not is_new { <MistakeBox is_mistake={edit @draft.is_mistake}/> }
  <ContractFields contract={edit @draft.contract}/>
}

// The form puts a field's reason just after its label, so the two share one cell of the grid.
view Field(label: Str, children: view(), ...div) {
  <div class="cell" ...><label>{label} children()</label></div>
}

view StageFields(edit draft: Draft<ParcelEntry?>) {
  <div class="fields stages">
    for i, stage in Stage.all key i {
      <div class="stage">
        <b class="stage-{stage.name}">{stage.label}</b>
        <WorkFields name={stage.label} work={edit @draft.stages[i]}/>
      </div>
    }
  </div>
  <small class="muted">"A stage's cost is its fees and work, without the price of the land."</small>
}

view PhaseFields(edit phases: Draft<List<PhaseEntry>>) {
  // The phase that was added last, whose first field gets the focus.
  var added: Int? = none

  fn add() {
    id = editor.new_id()
    add_phase(edit @phases, id)
    @added = id
  }

  <div class="phases" tabindex="-1" form-part={edit @phases}>
    for i, phase in @phases {
      name = words.phase_name(i, @phases.size)
      <div class="fields phase">
        <b class="stage-site_work">{name}</b>
        if i > 0 {
          <Field label="Wait (months)">
            <input
              inputmode="numeric"
              aria-label="{name} wait"
              autofocus={phase.id.value() == @added}
              value={edit @phases[i].wait}
            />
          </Field>
        }
        <Field class="lots" label="Lots">
          <input
            inputmode="numeric"
            aria-label={if @phases.size == 1 { "Lots" } else { "{name} lots" }}
            value={edit @phases[i].lots}
          />
        </Field>
        <WorkFields name={name} work={edit @phases[i].work}/>
        if i > 0 {
          <button
            type="button"
            class="ghost icon"
            aria-label="Remove phase {i + 1}"
            on.click={if event.click_count < 2 { _ = @phases.remove(i) }}
          >
            <Icon name={icons.trash}/>
          </button>
        }
      </div>
    }
    <div class="row">
      <button type="button" class="small" disabled={@phases.size >= max_phases} on.click={add()}>
        "Add a phase"
      </button>
      <small class="muted">
        "Up to {max_phases} phases. Each one's wait runs from the end of the one before."
      </small>
    </div>
  </div>
}

view WorkFields(name: Str, edit work: Draft<WorkEntry>) {
  <Field label="Months">
    <input inputmode="numeric" aria-label="{name} months" value={edit @work.months}/>
  </Field>
  <Field label="Cost ($)"><MoneyInput aria-label="{name} cost" amount={edit @work.cost}/></Field>
}

view MistakeBox(edit is_mistake: Draft<Bool>) {
  <div class="mistake">
    <label>
      <input type="checkbox" aria-describedby="mistake-hint" checked={edit @is_mistake}/>
      "The old length was a mistake"
    </label>
    <small id="mistake-hint" class="muted">
      "Tick this to spread a retyped stage's or phase's cost anew, even over the months that are past."
    </small>
  </div>
}

view ContractFields(edit contract: Draft<Contract>) {
  <h3>"Contract"</h3>
  <div class="fields">
    <Field label="Land price ($)"><MoneyInput amount={edit @contract.price}/></Field>
    <Field label="Must close by"><DayInput day={edit @contract.close_by}/></Field>
  </div>
  for i, _ in @contract.deposits key i {
    <div class="fields deposit">
      <Field label="Deposit {i + 1} ($)">
        <MoneyInput amount={edit @contract.deposits[i].amount}/>
      </Field>
      <Field label="Due">
        <DayInput aria-label="Deposit {i + 1} due" day={edit @contract.deposits[i].due}/>
      </Field>
      <Field label="Nonrefundable from">
        <DayInput
          aria-label="Deposit {i + 1} nonrefundable from"
          day={edit @contract.deposits[i].nonrefundable_from}
        />
      </Field>
      // The next row moves up under the pointer, so the second half of a double click is ignored.
      <button
        type="button"
        class="ghost icon"
        aria-label="Remove deposit {i + 1}"
        on.click={if event.click_count < 2 { _ = @contract.deposits.remove(i) }}
      >
        <Icon name={icons.trash}/>
      </button>
    </div>
  }
  <div class="row">
    <button type="button" class="small" on.click={_ = @contract.deposits.add()}>
      "Add a deposit"
    </button>
    <small class="muted">"Deposits count toward the price."</small>
  </div>
}
