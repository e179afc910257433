// The trips that a manager has to move, since a camp ahead of them is closed.
import ../../src/trips { Trip }
import ./changing { address_to_change, address_to_reroute }
import ./words

pub view ClosedAhead(trips: List<Trip>) {
  if trips.is_empty() { return }
  <section class="card stack closed-ahead">
    <h2>"Heading for a closed camp"</h2>
    <ul class="list">
      for trip in trips {
        closed = trip.closed_nights.first() else continue
        <li>
          <div>
            <strong>{trip.name}</strong>
            <small>
              "{closed.camp_name} is closed on {words.day_name_with_year(closed.night)}: {closed.reason}"
            </small>
          </div>
          if trip.may.has(:reroute) {
            <a class="button" href={address_to_reroute(trip)} aria-label="Reroute {trip.name}">
              "Reroute"
            </a>
          } else {
            <a class="button" href={address_to_change(trip)} aria-label="Change {trip.name}">
              "Change"
            </a>
          }
        </li>
      }
    </ul>
  </section>
}
