// A trip's gear list, where leaders say what's needed and families lend it.
import calls
import icons { Icon }
import widgets/dialog
import widgets/menus
import widgets/toasts
import ../../share/weights { kg }
import ../../src/families { ListedFamily }
import ../../src/loans { Loan }
import ../../src/needs { ListedNeed }
import ../../src/trips { ListedTrip }
import ./gear_forms { LoanEditor, NeedEditor, NewLoan, NewNeed }
import ./parts { AdultsOnly, MoreMenu }

pub view GearTab(trip: ListedTrip, lenders: List<ListedFamily>, is_leader: Bool) {
  live loaded = Server.needs.list(trip.id)

  listed = @loaded else return

  if is_leader and trip.is_open { <NewNeed trip_id={trip.id}/> }
  if listed.is_empty() {
    <p class="empty">"No shared gear is listed yet."</p>
  } else {
    grams = listed.sum(need => need.loans.sum(loan => loan.details.weight.grams))
    <p class="muted">
      "{trip.progress.lent} of {trip.progress.wanted} lent, weighing {kg(grams)} in all."
    </p>
  }
  <div class="cards">
    for need in listed {
      <NeedCard need={need} lenders={lenders} is_open={trip.is_open} is_leader={is_leader}/>
    }
  </div>
}

view NeedCard(need: ListedNeed, lenders: List<ListedFamily>, is_open: Bool, is_leader: Bool) {
  live missing = need.details.wanted - need.loans.size
  var is_lending = false

  <article class="card need">
    <div class="card-title">
      <div>
        <h2>{need.details.name}</h2>
        <AdultsOnly is_marked={need.is_adults_only}/>
        <small>{need.details.remark}</small>
      </div>
      if @missing > 0 {
        <span class="badge warning">"{@missing} needed"</span>
      } else {
        <span class="badge success">"Covered"</span>
      }
      if is_leader and is_open { <NeedMenu need={need}/> }
    </div>
    <ul class="list">
      for loan in need.loans {
        <li>
          <div>{loan.lender}<small>{loan.details.label}</small></div>
          if loan.is_unplaced { <span class="status warning">"Unplaced"</span> }
          <span class="number">{kg(loan.details.weight.grams)}</span>
          if loan.may_change and is_open {
            <LoanMenu loan={loan} name="{need.details.name} from {loan.lender}"/>
          }
        </li>
      }
    </ul>
    if @missing > 0 and is_open {
      <button
        class="card-foot open-slot"
        aria-label="Lend {need.details.name}"
        on.click={@is_lending = true}
      >
        <Icon name={icons.hand_helping}/>"We can lend one"
      </button>
    }
    if @is_lending {
      <NewLoan need={need} lenders={lenders} on.close={@is_lending = false}/>
    }
  </article>
}

view NeedMenu(need: ListedNeed) {
  live decision = calls.deciding_on(need)
  var is_editing = false

  action remove() {
    skip if running

    question: Text = "Take {need.details.name} off the list?"
    detail = "Whatever has been lent for it comes off the families' lists too."
    if await dialog.confirm(question, detail: detail, accept: "Remove it", is_destructive: true) {
      await Server.needs.remove(@decision.seen)
    }
  }

  action set_mark(is_on: Bool) {
    queue if running

    name = copy need.details.name
    lost = await Server.needs.set_adults_only(need.id, is_on)
    if is_on {
      outcome = lost.with_noun("item lost its carrier", "items lost their carriers")
      kind = if lost == 0 { toasts.Kind.success } else { :warning }
      toasts.show("{name} is for adults only. {outcome}.", kind: kind)
    }
  }

  <MoreMenu about={need.details.name}>
    <menus.MenuItem on.click={@is_editing = true}>"Edit"</menus.MenuItem>
    <menus.MenuItem on.click={set_mark(not need.is_adults_only)}>
      if need.is_adults_only { "Let children carry it" } else { "Mark as adults only" }
    </menus.MenuItem>
    <menus.MenuItem on.click={remove()}>"Remove"</menus.MenuItem>
  </MoreMenu>
  if @is_editing { <NeedEditor need={need} on.close={@is_editing = false}/> }
}

view LoanMenu(loan: Loan, name: Text) {
  live decision = calls.deciding_on(loan)
  var is_editing = false

  action withdraw() {
    skip if running

    if await dialog.confirm("Withdraw {name}?", accept: "Withdraw it", is_destructive: true) {
      await Server.loans.withdraw(@decision.seen)
    }
  }

  <MoreMenu about={name}>
    <menus.MenuItem on.click={@is_editing = true}>"Edit"</menus.MenuItem>
    <menus.MenuItem on.click={withdraw()}>"Withdraw"</menus.MenuItem>
  </MoreMenu>
  if @is_editing { <LoanEditor loan={loan} on.close={@is_editing = false}/> }
}
