// A trip's reroutes, for guides who still carry an older itinerary.
import ../../share/changes { ChangedNight }
import ../../src/trips { Reroute }
import ./words

pub view ReroutesPanel(reroutes: List<Reroute>) {
  if reroutes.is_empty() { return }
  <section class="card stack reroutes">
    <h2>"Reroutes"</h2>
    for i, reroute in reroutes key i {
      <div>
        <strong>
          "{reroute.manager} rerouted this trip on {words.day_name_with_year(reroute.date)}"
        </strong>
        <ul>
          for changed in reroute.changes.nights { <li>{describe(changed)}</li> }
          if reroute.changes.take_out is some((was, now)) {
            <li>"Moved the take-out from {words.day_name(was)} to {words.day_name(now)}"</li>
          }
          if reroute.changes.daily_limit is some((was, now)) {
            <li>"Changed the daily limit from {was} to {now} miles"</li>
          }
        </ul>
      </div>
    }
  </section>
}

fn describe(changed: ChangedNight) -> Text {
  night = "the night of {words.day_name(changed.night)}"
  match (changed.was, changed.now) {
    (some(was), some(now)) => "Moved {night} from {was.name} to {now.name}"
    (some(was), none) => "Dropped {night} at {was.name}"
    (none, some(now)) => "Added {night} at {now.name}"
    (none, none) => panic("a night that changed had a camp, or has one")
  }
}
