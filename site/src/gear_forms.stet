// The forms for a need on the gear list, and for a loan.
import calls
import editing { Draft }
import ../../src/families { ListedFamily }
import ../../src/loans { Loan, LoanDetails }
import ../../src/needs { ListedNeed, NeedDetails }
import ./forms { FormButtons, FormDialog }
import ./layout { Field }

// This stays on the screen, so that a leader can type a whole list without stopping.
pub view NewNeed(trip_id: Text) {
  var draft = Draft<NeedDetails>.blank()

  <form
    class="card new-need"
    edits={edit @draft}
    key={trip_id}
    on.submit={
      _ = await Server.needs.add(trip_id, form)
      form.reset()
      Window.focus("new-need")
    }
  >
    <Field label="Gear that's needed" id="new-need" value={edit @draft.name} required/>
    <Field label="How many" type="number" value={edit @draft.wanted} required/>
    <Field label="Note to lenders" value={edit @draft.remark}/>
    <button class="primary">"Add to the list"</button>
  </form>
}

pub view NeedEditor(need: ListedNeed, on.close) {
  var draft = Draft.of(need.details)

  <FormDialog title="Edit gear" on.close={on.close()}>
    <form
      edits={edit @draft}
      key={need.id}
      on.submit={
        await Server.needs.change(need.id, form)
        on.close()
      }
    >
      <div class="field-pair">
        <Field label="Name" value={edit @draft.name} required/>
        <Field label="Number" type="number" value={edit @draft.wanted} required/>
      </div>
      <Field label="Note" value={edit @draft.remark}/>
      <FormButtons on.cancel={on.close()}/>
    </form>
  </FormDialog>
}

// `lenders` are the families that this person may act for, and most people have just one.
pub view NewLoan(need: ListedNeed, lenders: List<ListedFamily>, on.close) {
  var draft = Draft<LoanDetails>.blank()
  live decision = calls.deciding_on(Text(need.details.name))

  <FormDialog title="Lend: {need.details.name}" on.close={on.close()}>
    <form
      edits={edit @draft}
      key={need.id}
      on.submit={
        _ = await Server.loans.lend(need.id, @decision.seen, form)
        on.close()
      }
    >
      <LoanFields loan={edit @draft}/>
      <label hidden={lenders.size == 1 and lenders[0].is_mine}>
        "Lent by"
        <select name="family_id" required value={lenders.first_where(it => it.is_mine)?.id else ""}>
          <option value="">"Choose a family"</option>
          for family in lenders { <option value={family.id}>{family.details.name}</option> }
        </select>
      </label>
      <FormButtons save="Lend it" on.cancel={on.close()}/>
    </form>
  </FormDialog>
}

pub view LoanEditor(loan: Loan, on.close) {
  var draft = Draft.of(loan.details)

  <FormDialog title="Edit loan" on.close={on.close()}>
    <form
      edits={edit @draft}
      key={loan.id}
      on.submit={
        await Server.loans.change(loan.id, form)
        on.close()
      }
    >
      <LoanFields loan={edit @draft}/>
      <p class="muted">"If it's heavier than you thought, a leader will have to place it again."</p>
      <FormButtons on.cancel={on.close()}/>
    </form>
  </FormDialog>
}

view LoanFields(edit loan: Draft<LoanDetails>) {
  <Field
    label="Packed weight in kg"
    inputmode="decimal"
    value={edit @loan.weight}
    required
    autofocus
  />
  <Field
    label="How to recognize it"
    placeholder="Green bag, marked with our name"
    value={edit @loan.label}
  />
}
