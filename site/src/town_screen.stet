// Where the clerk looks after the town, its departments, its taxable value and its people. For
// anyone else the list of people is refused, and they get the error page.
import calls { Edit }
import editing { Draft }
import locale
import widgets/dialog
import ../../share/bidi { isolated }
import ../../src/people
import ../../src/state { Name }
import ../../src/town { Department, Details }
import ./layout { Field, FormButtons, Shell }
import ./people_list { PeopleList }
import ./unanswered

view TownScreen() at "/town" in Shell {
  live everyone = await Server.people.list()
  live departments = await Server.town.departments()
  live about = await Server.town.about()
  var is_editing = false

  fn add_department(name: Name) {
    _ = await unanswered.save("new department", () => await Server.town.add_department(name))
  }

  <title>"Your town"</title>
  <header>
    <hgroup>
      <h1>"Your town"</h1>
      <p>"Add the departments, and then invite their heads and the council."</p>
    </hgroup>
    if @about is some(town) {
      <button on.click={@is_editing = true}>"Change name or year"</button>
      if @is_editing {
        <DetailsDialog details={town.details} on.close={@is_editing = false}/>
      }
    }
  </header>
  <div class="card stack">
    <h2>"Departments"</h2>
    if @departments.is_empty() { <p class="muted">"There are none yet."</p> }
    <ul class="list departments">
      for department in @departments { <DepartmentRow department={department}/> }
    </ul>
    <form
      class="row"
      on.submit={
        await add_department(form)
        form.reset()
      }
    >
      <div>
        <input name="name" aria-label="New department" placeholder="New department" required/>
      </div>
      <button>"Add"</button>
    </form>
  </div>
  if @about is some(town) { <TaxableValueCard value={town.taxable_value}/> }
  <PeopleList everyone={@everyone} departments={@departments}/>
}

view DetailsDialog(details: Details, on.close) {
  var draft = Draft.of(details)
  live tries = unanswered.editing("town", details, on.saved: await on.close())

  fn save(change: Edit<Details>) { await @tries.send(() => await Server.town.change(change)) }

  <dialog.AlertDialog aria-label="Name and year" on.close={on.close()}>
    <form
      edits={edit @draft}
      key={1}
      on.submit={
        if @tries.must_start_afresh() { form.reset() } else { await save(form) }
        await @tries.finish()
      }
    >
      <h2>"Name and year"</h2>
      <p>"Packets that have been issued keep what's printed on them."</p>
      <Field label="Town's name" value={edit @draft.name} required/>
      <Field label="Budget year" value={edit @draft.budget_year} inputmode="numeric" required/>
      <FormButtons save="Save" on.cancel={on.close()}/>
    </form>
  </dialog.AlertDialog>
}

view TaxableValueCard(value: Text) {
  var is_editing = false

  <div class="card stack">
    <h2>"Taxable value"</h2>
    <div class="row taxable-value">
      if value.is_empty() {
        <p class="muted">"There's none, so no tax rate is shown."</p>
      } else {
        <p><strong class="money">{value}</strong></p>
      }
      <button class="small end" on.click={@is_editing = true}>"Change taxable value"</button>
    </div>
  </div>
  if @is_editing {
    <TaxableValueDialog value={value} on.close={@is_editing = false}/>
  }
}

view TaxableValueDialog(value: Text, on.close) {
  var draft = Draft.of(value)
  live tries = unanswered.editing("taxable value", value, on.saved: await on.close())

  fn save(typed: Edit<Text>) {
    await @tries.send(() => await Server.town.set_taxable_value(typed))
  }

  <dialog.AlertDialog aria-label="Taxable value" on.close={on.close()}>
    <form
      edits={edit @draft}
      key={1}
      on.submit={
        if @tries.must_start_afresh() { form.reset() } else { await save(form) }
        await @tries.finish()
      }
    >
      <h2>"Taxable value"</h2>
      <p>
        "The tax rate is worked out on this, once the draft has revenue. Leave it blank to show no rate. Packets that have been issued keep what's printed on them."
      </p>
      <Field
        label="Taxable value, in whole dollars"
        value={edit @draft}
        inputmode="numeric"
        autocomplete="off"
      />
      <FormButtons save="Save" on.cancel={on.close()}/>
    </form>
  </dialog.AlertDialog>
}

view DepartmentRow(department: Department) {
  var is_renaming = false

  <li tabindex="-1">
    if @is_renaming {
      <RenameForm department={department} on.close={@is_renaming = false}/>
    } else {
      <div>
        <span>{isolated(department.name)}</span>
        <small>
          if department.heads.is_empty() {
            "No head yet, so only a clerk can change its lines"
          } else {
            "Headed by {locale.list(department.heads.map(it => isolated(it)))}"
          }
        </small>
      </div>
      <button class="small" aria-label="Rename {department.name}" on.click={@is_renaming = true}>
        "Rename"
      </button>
    }
  </li>
}

view RenameForm(department: Department, on.close) {
  var draft = Draft.of(department.name)
  live tries =
    unanswered.editing("department {department.id}", department.name, on.saved: await on.close())

  fn save(name: Edit<Name>) {
    await @tries.send(() => await Server.town.rename_department(department.id, name))
  }

  <form
    class="row"
    edits={edit @draft}
    key={department.id}
    on.submit={
      if @tries.must_start_afresh() { form.reset() } else { await save(form) }
      await @tries.finish()
    }
  >
    <div><input aria-label="Department's name" value={edit @draft} required autofocus/></div>
    <button class="primary">"Save"</button>
    <button type="button" on.click={on.close()}>"Cancel"</button>
  </form>
}
