// The dialogs in which a leader adds or edits a family or a hiker.
import editing { Draft }
import text_search
import widgets/combobox
import ../../src/families { FamilyDetails, ListedFamily }
import ../../src/hikers { HikerDetails, ListedHiker }
import ../../src/people
import ./forms { FormButtons, FormDialog }
import ./layout { Field }

pub view NewFamily(on.close) {
  var draft = Draft<FamilyDetails>.blank()

  <FormDialog title="New family" on.close={on.close()}>
    <form
      edits={edit @draft}
      key={1}
      on.submit={
        _ = await Server.families.add(form)
        on.close()
      }
    >
      <FamilyFields family={edit @draft}/>
      <FormButtons on.cancel={on.close()}/>
    </form>
  </FormDialog>
}

pub view FamilyEditor(family: ListedFamily, on.close) {
  var draft = Draft.of(family.details)

  <FormDialog title="Edit family" on.close={on.close()}>
    <form
      edits={edit @draft}
      key={family.id}
      on.submit={
        await Server.families.change(family.id, form)
        on.close()
      }
    >
      <FamilyFields family={edit @draft}/>
      <FormButtons on.cancel={on.close()}/>
    </form>
  </FormDialog>
}

view FamilyFields(edit family: Draft<FamilyDetails>) {
  var search = ""
  live accounts = Server.people.list()

  // Anyone can join under any name, so a leader goes by the address too.
  live options =
    (@accounts else []).map(it => combobox.Option { value: it.id, label: "{it.name} ({it.email})" })
  live parent_ids = @family.parent_ids.value() else []

  <Field label="Family name" value={edit @family.name} required autofocus/>
  <Field label="Phone, for returning gear" type="tel" value={edit @family.phone}/>
  <div class="stack picker">
    <label for="parents">"Parents"</label>
    <combobox.MultiSelect
      id="parents"
      chosen={@options.filter(option => @parent_ids.has(option.value))}
      options={@options.filter(option => text_search.contains(option.label, @search))}
      on.search={@search = value}
      on.change={@family.parent_ids.set(value.map(option => option.value))}
    />
    <small class="muted">"They'll see the limits of everyone in this family."</small>
  </div>
}

pub view NewHiker(family_id: Text, on.close) {
  var draft = Draft<HikerDetails>.blank()

  <FormDialog title="New hiker" on.close={on.close()}>
    <form
      edits={edit @draft}
      key={family_id}
      on.submit={
        _ = await Server.hikers.add(family_id, form)
        on.close()
      }
    >
      <HikerFields hiker={edit @draft}/>
      <FormButtons on.cancel={on.close()}/>
    </form>
  </FormDialog>
}

pub view HikerEditor(hiker: ListedHiker, on.close) {
  var draft = Draft.of(hiker.details)

  <FormDialog title="Edit hiker" on.close={on.close()}>
    <form
      edits={edit @draft}
      key={hiker.id}
      on.submit={
        await Server.hikers.change(hiker.id, form)
        on.close()
      }
    >
      <HikerFields hiker={edit @draft}/>
      <FormButtons on.cancel={on.close()}/>
    </form>
  </FormDialog>
}

view HikerFields(edit hiker: Draft<HikerDetails>) {
  <Field label="First name" value={edit @hiker.name} required autofocus/>
  <label>
    "Child or adult"
    <select value={edit @hiker.age}>
      <option value="child">"Child"</option>
      <option value="adult">"Adult"</option>
    </select>
  </label>
}
