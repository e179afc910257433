// The screens that change or reroute a trip keep in their address what they started from, so that
// nothing that's typed, and no reload, makes them forget that someone else has changed it since.
import locale
import router
import ../../share/booking { Booking, Request }
import ../../src/trips { Trip }
import ./words

// A booking's dates, group, limit and camps, as one text. It has no names, which may change freely.
pub fn stamp(booking: Booking) -> Text {
  Request { launch, people, nights: _, daily_limit } = booking.request
  "{launch}_{people}_{daily_limit}_{booking.route.stops.map(stop => copy stop.camp_id).join("_")}"
}

pub fn address_to_change(trip: Trip) -> Href {
  Request { launch, people, nights, daily_limit } = trip.booking.request
  "/plan?trip={trip.id}&launch={launch}&people={people}&nights={nights}&miles={daily_limit}&was={stamp(trip.booking)}"
}

pub fn address_to_reroute(trip: Trip) -> Href {
  "/trips/{trip.id}/reroute?earlier={trip.reroutes.size}"
}

// `was` is the stamp that the screen started from. An old bookmark has none.
pub view ChangedMeanwhile(trip: Trip, was: Text?) {
  Booking { request, route } = trip.booking

  <div class="changed-meanwhile alert warning stack" role="alert">
    <strong>
      if was is none { "This trip may have changed" } else { "This trip has changed" }
    </strong>
    <dl>
      <dt>"Dates"</dt>
      <dd>{words.trip_dates(request)}</dd>
      <dt>"Group"</dt>
      <dd>{words.people(request.people)}</dd>
      <dt>"Daily limit"</dt>
      <dd>"{request.daily_limit} miles"</dd>
      <dt>"Camps"</dt>
      <dd>{locale.list(route.stops.map(stop => Text(stop.name)))}</dd>
    </dl>
    <div>
      <button on.click={router.replace(address_to_change(trip))}>
        "Start from the trip as it is now"
      </button>
    </div>
  </div>
}
