// One trip, day by day.
import calls
import editing { Draft }
import icons { Icon }
import widgets/dialog
import ../../src/camps
import ../../src/notes
import ../../src/trips { Terms, Trip }
import ./changing { address_to_change, address_to_reroute }
import ./itinerary { Itinerary, TripFigures }
import ./layout { Field, Shell }
import ./notes_panel { NotesPanel }
import ./reroutes_panel { ReroutesPanel }
import ./words

view TripScreen(id: Text) at "/trips/{id}" in Shell {
  live trip = await Server.trips.one(id)
  live listed_camps = await Server.camps.list()
  live private_notes = await Server.notes.of_trip(id)

  <title>{@trip.name}</title>
  <main class="flow">
    <header>
      <hgroup>
        <h1>{@trip.name}</h1>
        <p class="row">
          <StatusBadge trip={@trip}/>
          <span>"{words.trip_dates(@trip.booking.request)} · led by {@trip.leader}"</span>
        </p>
      </hgroup>
      <TripButtons trip={@trip} key={id}/>
    </header>
    if @trip.canceled_by is some(name) {
      <p class="alert">"{name} canceled this trip, so it no longer has these camps."</p>
    }
    for closed in @trip.closed_nights {
      <p class="alert warning">
        "{closed.camp_name} is closed on {words.day_name(closed.night)}: {closed.reason}"
      </p>
    }
    <TripFigures booking={@trip.booking}/>
    <ReroutesPanel reroutes={@trip.reroutes}/>
    <div class="halves">
      <div class="card"><Itinerary booking={@trip.booking} camps={@listed_camps}/></div>
      if @private_notes is some(text) { <NotesPanel trip_id={id} text={text} key={id}/> }
    </div>
  </main>
}

view TripButtons(trip: Trip) {
  live decision = calls.deciding_on(Terms { id: trip.id, booking: trip.booking })
  var is_renaming = false

  fn cancel() {
    detail = "Its camps will be free for other trips."
    if await dialog.confirm(
      "Cancel {trip.name}?",
      detail,
      accept: "Give up the camps",
      decline: "Keep the trip",
      is_destructive: true,
    ) {
      await Server.trips.cancel(@decision.seen)
    }
  }

  <div class="row screen-only">
    <button class="ghost" on.click={Window.print()}><Icon name={icons.printer}/>"Print"</button>
    if trip.may.has(:annotate) {
      <button class="ghost" on.click={@is_renaming = true}>"Rename"</button>
    }
    if trip.may.has(:cancel) {
      <button class="ghost" on.click={await cancel()}>"Cancel trip"</button>
    }
    if trip.may.has(:restore) {
      <button class="primary" on.click={await Server.trips.restore(@decision.seen)}>
        "Restore"
      </button>
    }
    if trip.may.has(:change) {
      <a class="button primary" href={address_to_change(trip)}>"Change"</a>
    }
    if trip.may.has(:reroute) {
      <a class="button primary" href={address_to_reroute(trip)}>"Reroute"</a>
    }
  </div>
  if @is_renaming {
    <RenameDialog trip={trip} key={trip.id} on.close={@is_renaming = false}/>
  }
}

view RenameDialog(trip: Trip, on.close) {
  var draft = Draft.of(trip.name)

  <dialog.Dialog aria-label="Rename the trip" on.close={on.close()}>
    <form
      edits={edit @draft}
      key={trip.id}
      on.submit={
        await Server.trips.rename(trip.id, form)
        on.close()
      }
    >
      <Field label="Trip name" value={edit @draft} required autofocus/>
      <footer>
        <button type="button" on.click={on.close()}>"Cancel"</button>
        <button class="primary">"Save"</button>
      </footer>
    </form>
  </dialog.Dialog>
}

pub view StatusBadge(trip: Trip) {
  match trip.phase {
    _ if not trip.closed_nights.is_empty() => <span class="badge warning">"Camp closed"</span>
    :upcoming => <span class="badge primary">"Reserved"</span>
    :launching_today => <span class="badge success">"Launches today"</span>
    :on_the_river => <span class="badge success">"On the river"</span>
    :finished => <span class="badge">"Finished"</span>
    :canceled => <span class="badge danger">"Canceled"</span>
  }
}
