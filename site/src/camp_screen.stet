// One camp, which a manager can edit or remove.
import calls
import router
import widgets/dialog
import ../../src/account
import ../../src/camps { ListedCamp }
import ../../src/closures
import ../../src/trips { Trip }
import ./camp_forms { EditCampDialog }
import ./closures_panel { ClosuresPanel }
import ./layout { Shell }
import ./words

view CampScreen(id: Text) at "/camps/{id}" in Shell {
  live listed = await Server.camps.one(id)
  live is_manager = await Server.account.is_staff()
  live guests = await Server.trips.at_camp(id)
  live all_closures = await Server.closures.ahead()
  live camp = @listed.camp

  <title>{@camp.name}</title>
  <main class="flow">
    <header>
      <hgroup>
        <h1>{@camp.name}</h1>
        <p>"Mile {@camp.mile} · holds {words.people(@camp.capacity)}"</p>
        if not @camp.remark.is_blank() { <p>{@camp.remark}</p> }
      </hgroup>
      if @is_manager { <CampButtons listed={@listed} key={id}/> }
    </header>
    <div class="halves">
      <Guests camp_id={id} guests={@guests}/>
      <ClosuresPanel
        camp_id={id}
        closures={@all_closures.filter(it => it.camp_id == id)}
        is_manager={@is_manager}
      />
    </div>
  </main>
}

view Guests(camp_id: Text, guests: List<Trip>) {
  <section class="card stack">
    <h2>"Reserved nights"</h2>
    if guests.is_empty() { <p class="muted">"No trip has this camp."</p> }
    <ul class="list guests">
      for trip in guests {
        night = trip.booking.night_at(camp_id) else continue
        <li>
          <div>
            <a href="/trips/{trip.id}">{trip.name}</a>
            <small>
              "{words.day_name_with_year(night)} · {words.people(trip.booking.request.people)} · {trip.leader}"
            </small>
          </div>
          if trip.closed_nights.any(it => it.night == night) {
            <span class="badge warning">"Camp closed"</span>
          }
        </li>
      }
    </ul>
  </section>
}

view CampButtons(listed: ListedCamp) {
  live decision = calls.deciding_on(listed)
  var is_editing = false

  <button on.click={@is_editing = true}>"Edit"</button>
  <button
    on.click={
      question = "Remove {listed.camp.name}?"
      if await dialog.confirm(question, accept: "Remove camp", is_destructive: true) {
        await Server.camps.remove(@decision.seen)
        router.push("/camps")
      }
    }
  >
    "Remove"
  </button>
  if @is_editing {
    <EditCampDialog listed={listed} key={listed.id} on.close={@is_editing = false}/>
  }
}
