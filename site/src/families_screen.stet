// The school's families. Parents read this list, and leaders keep it.
import avatar { Avatar }
import calls
import icons { Icon }
import locale
import widgets/dialog
import widgets/menus
import ../../src/account
import ../../src/families { ListedFamily }
import ../../src/hikers { ListedHiker }
import ../../src/people
import ./family_forms { FamilyEditor, HikerEditor, NewFamily, NewHiker }
import ./parts { MoreMenu, PhoneLink }
import ./shell { Shell }

view FamiliesScreen() at "/families" in Shell {
  live listed = await Server.families.list()
  live is_leader = await Server.account.is_leader()
  var is_adding = false

  <title>"Families"</title>
  <header>
    <hgroup><h1>"Families"</h1><p>"Who hikes with us, and whom to ring about gear."</p></hgroup>
    if @is_leader {
      <button class="primary" on.click={@is_adding = true}>"Add a family"</button>
    }
  </header>
  if @is_leader { <Newcomers listed={@listed}/> }
  if @listed.is_empty() {
    <p class="empty">
      "Add each family and its hikers. Add the school as one too, for its staff and its own gear."
    </p>
  }
  <div class="cards">
    for family in @listed { <FamilyCard family={family} is_leader={@is_leader}/> }
  </div>
  if @is_adding { <NewFamily on.close={@is_adding = false}/> }
}

view Newcomers(listed: List<ListedFamily>) {
  live accounts = Server.people.list()
  live waiting = (@accounts else []).filter(person => {
    is_placed = listed.any(family => family.details.parent_ids.has(person.id))
    person.role is :parent and not person.is_disabled and not is_placed
  })

  if @waiting.is_empty() { return }
  <div class="card stack attention">
    <h2>"Waiting for a family"</h2>
    <ul class="list">
      for person in @waiting {
        <li>
          <div>{person.name}<small>{person.email}</small></div>
          <menus.Menu aria-label="Choose a family for {person.name}" disabled={listed.is_empty()}>
            view label() { "Choose a family" }
            for family in listed {
              <menus.MenuItem on.click={await Server.families.add_parent(family.id, person.id)}>
                {family.details.name}
              </menus.MenuItem>
            }
          </menus.Menu>
        </li>
      }
    </ul>
  </div>
}

view FamilyCard(family: ListedFamily, is_leader: Bool) {
  live name = family.details.name
  var is_editing = false
  var is_adding = false
  live decision = calls.deciding_on(family)

  action remove() {
    skip if running

    if await confirm_removal(@name, "Their loans come off the gear lists too.") {
      await Server.families.remove(@decision.seen)
    }
  }

  <article class="card stack family">
    <div class="card-title">
      <div>
        <h2>{@name}</h2>
        <small>
          if family.parents.is_empty() {
            "No parent has an account yet"
          } else {
            {locale.list(family.parents)}
          }
        </small>
        <PhoneLink number={family.details.phone}/>
      </div>
      if family.is_mine { <span class="badge primary">"Yours"</span> }
      if is_leader {
        <MoreMenu about={@name}>
          <menus.MenuItem on.click={@is_editing = true}>"Edit"</menus.MenuItem>
          <menus.MenuItem on.click={remove()}>"Remove"</menus.MenuItem>
        </MoreMenu>
      }
    </div>
    <ul class="list">
      for hiker in family.hikers { <HikerRow hiker={hiker} is_leader={is_leader}/> }
    </ul>
    if is_leader {
      <button
        class="ghost card-foot"
        aria-label="Add a hiker to {@name}"
        on.click={@is_adding = true}
      >
        <Icon name={icons.plus}/>"Add a hiker"
      </button>
    }
    if @is_editing {
      <FamilyEditor family={family} on.close={@is_editing = false}/>
    }
    if @is_adding {
      <NewHiker family_id={family.id} on.close={@is_adding = false}/>
    }
  </article>
}

view HikerRow(hiker: ListedHiker, is_leader: Bool) {
  live name = hiker.details.name
  var is_editing = false
  live decision = calls.deciding_on(hiker)

  action remove() {
    skip if running

    detail = "Their limits are erased. On a trip that has left, what they carried is recorded as "
      + "being with their family, and ticks stay as they were. On other trips, it's unplaced."
    if await confirm_removal(@name, detail) { await Server.hikers.remove(@decision.seen) }
  }

  <li>
    <Avatar name={@name}/>
    <div>{@name}</div>
    if hiker.details.age is :adult { <span class="badge">"Adult"</span> }
    if is_leader {
      <MoreMenu about={@name}>
        <menus.MenuItem on.click={@is_editing = true}>"Edit"</menus.MenuItem>
        <menus.MenuItem on.click={remove()}>"Remove"</menus.MenuItem>
      </MoreMenu>
    }
    if @is_editing {
      <HikerEditor hiker={hiker} on.close={@is_editing = false}/>
    }
  </li>
}

fn confirm_removal(name: Str, detail: Str) -> Bool {
  await dialog.confirm(
    "Remove {name} from the school?",
    detail: detail,
    accept: "Remove {name}",
    is_destructive: true,
  )
}
