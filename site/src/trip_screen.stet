// One trip, day by day.
import ../../src/camps
import ../../src/trips { Phase }
import ./itinerary { Itinerary, TripFigures }
import ./layout { Shell }
import ./words

view TripScreen(id: Text) at "/trips/{id}" in Shell {
  live trip = await Server.trips.one(id)
  live listed_camps = await Server.camps.list()

  <title>{@trip.name}</title>
  <main class="flow">
    <header>
      <hgroup>
        <h1>{@trip.name}</h1>
        <p class="row">
          <PhaseBadge phase={@trip.phase}/>
          <span>"{words.trip_dates(@trip.booking.request)} · led by {@trip.leader}"</span>
        </p>
      </hgroup>
    </header>
    <TripFigures booking={@trip.booking}/>
    <div class="card"><Itinerary booking={@trip.booking} camps={@listed_camps}/></div>
  </main>
}

pub view PhaseBadge(phase: Phase) {
  match phase {
    :upcoming => <span class="badge primary">"Reserved"</span>
    :launching_today => <span class="badge success">"Launches today"</span>
    :on_the_river => <span class="badge success">"On the river"</span>
    :finished => <span class="badge">"Finished"</span>
    :canceled => <span class="badge danger">"Canceled"</span>
  }
}
