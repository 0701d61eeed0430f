// One trip, with a tab for each job.
import calls
import router
import widgets/dialog
import widgets/menus
import widgets/tabs
import ../../src/account
import ../../src/families
import ../../src/trips { ListedTrip }
import ./gear_tab { GearTab }
import ./limits_tab { LimitsTab }
import ./lists_tab { ListsTab }
import ./parts { MoreMenu }
import ./plan_tab { PlanTab }
import ./returns_tab { ReturnsTab }
import ./setting_off { SetOff }
import ./shell { Shell }
import ./trip_forms { TripEditor }
import ./trip_parts { StageBadge, dates }

table Tab | title: Str {
  gear    | "Gear"
  limits  | "Limits"
  plan    | "Who carries"
  lists   | "Packing list"
  returns | "Going home"
}

// The first is what this person most likely came for.
fn tabs_for(trip: ListedTrip, is_leader: Bool) -> List<Tab> {
  var offered: List<Tab> = if is_leader { [:gear, :limits, :plan, :lists] } else { [:lists, :gear] }
  if not trip.is_open { offered.insert(0, :returns) }
  offered
}

view TripScreen(id: Text, edit tab: Tab? = none) at "/trips/{id}" in Shell {
  live trip = await Server.trips.one(id)
  live is_leader = await Server.account.is_leader()
  live school = await Server.families.list()
  live acting_for = @school.filter(family => @is_leader or family.is_mine)
  live offered = tabs_for(@trip, @is_leader)
  live shown = @offered.first_where(it => it == @tab) else @offered[0]

  <title>{@trip.details.name}</title>
  <TripBanner trip={@trip} is_leader={@is_leader}/>
  <SetOff trip={@trip}/>
  <tabs.Tabs
    id="trip"
    aria-label="This trip"
    items={@offered}
    selected={@shown}
    on.select={@tab = value}
  >
    view label(choice) { {choice.title} }
  </tabs.Tabs>
  <tabs.Panel id="trip" class="stack">
    match @shown {
      :limits => <LimitsTab trip={@trip}/>
      :plan => <PlanTab trip={@trip} families={@school}/>
      :lists => <ListsTab trip={@trip} acting_for={@acting_for}/>
      :returns => <ReturnsTab trip={@trip}/>
      :gear => <GearTab trip={@trip} lenders={@acting_for} is_leader={@is_leader}/>
    }
  </tabs.Panel>
}

view TripBanner(trip: ListedTrip, is_leader: Bool) {
  live decision = calls.deciding_on(trip)
  var is_editing = false

  action delete() {
    skip if running

    detail = "Its gear list, its loans and its limits go too."
    if await dialog.confirm(
      "Delete {trip.details.name}?",
      detail: detail,
      accept: "Delete the trip",
      is_destructive: true,
    ) {
      await Server.trips.remove(@decision.seen)
      router.push("/")
    }
  }

  <header class="banner dark">
    <hgroup><h1>{trip.details.name}</h1><p>{dates(trip.details)}</p></hgroup>
    <StageBadge trip={trip}/>
    if is_leader {
      <MoreMenu about="this trip">
        <menus.MenuItem disabled={not trip.is_open} on.click={@is_editing = true}>
          "Edit"
        </menus.MenuItem>
        <menus.MenuItem on.click={delete()}>"Delete"</menus.MenuItem>
      </MoreMenu>
    }
  </header>
  if not trip.details.message.is_blank() { <p class="message">{trip.details.message}</p> }
  if @is_editing { <TripEditor trip={trip} on.close={@is_editing = false}/> }
}
