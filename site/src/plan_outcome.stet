// What a leader can do with the planner's answer.
import calls { CallError, Seen }
import router
import widgets/toasts
import ../../share/booking { Booking, DailyLimit, max_nights }
import ../../share/measures { Miles }
import ../../src/planner { Outcome }
import ../../src/trips { Terms, Trip }
import ./layout { Field }
import ./request_fields
import ./words

// The offer follows other people's reservations. If the leader may have missed a change to it, the
// first press only says so, and nobody reserves camps that they haven't read. `on.warn` is called
// whenever they're told to look again. No press replaces a trip that `has_changed` since the screen
// started from it.
pub view ReserveForm(
  booking: Booking,
  replacing: Trip?,
  has_changed: Bool,
  is_outdated: Bool,
  is_unread: Bool,
  edit name: Text,
  on.save: Booking,
  on.warn,
) {
  // The server checks these in turn, for a change that the screen hasn't heard of yet.
  // allow(unchecked-edit): deciding_on would only stop one press, and would forget at a reload.
  fn terms(trip: Trip) -> Seen<Terms> {
    if has_changed {
      fail calls.invalid("Nothing was saved. First start from the trip as it is now, above.")
    }

    Seen.of(Terms { id: trip.id, booking: trip.booking })
  }

  // allow(unchecked-edit): deciding_on would forget what was read whenever there's no offer.
  fn offer() -> Seen<Booking> {
    if is_outdated {
      fail calls.invalid("The offer for what you've entered hasn't come yet.")
    }

    if is_unread {
      on.warn()
      fail calls.invalid("The offer has changed since you asked for it. Read it, and press again.")
    }

    Seen.of(booking)
  }

  // By now the screen has the offer that takes the refused one's place.
  fn pass_on(refusal: CallError) -> never {
    if refusal.code == "not_free" { on.warn() }
    fail refusal
  }

  if replacing is some(trip) {
    <form
      id="reserve"
      class="save-bar"
      on.submit={
        request_fields.check_fields(form)
        await Server.trips.change(terms(trip), offer()) catch refusal { pass_on(refusal) }
        await on.save(booking)
        show_trip(trip.id)
      }
    >
      <button class="primary" name="pressed" value="save">"Change to these camps"</button>
    </form>
  } else {
    <form
      id="reserve"
      class="save-bar"
      on.submit={
        id = await Server.trips.reserve(offer(), form) catch refusal { pass_on(refusal) }
        show_trip(id)
      }
    >
      <Field
        label="Trip name"
        name="name"
        value={edit @name}
        placeholder="Such as Alvarez family reunion"
        required
      />
      <button class="primary">
        "Reserve {words.nights(booking.request.nights)} for {words.people(booking.request.people)}"
      </button>
    </form>
  }
}

fn show_trip(id: Str) {
  toasts.show("The camps are reserved.", kind: :success)
  router.push("/trips/{id}")
}

// A trip that's being rerouted can't try another date or a smaller group.
pub view NoOffer(
  outcome: Outcome,
  people: Int,
  nights: Int,
  daily_limit: DailyLimit,
  is_reroute: Bool = false,
  has_picks: Bool,
  on.allow: DailyLimit,
  on.clear_picks,
) {
  <div class="card stack no-offer" role="status">
    match outcome {
      :too_far(miles) => {
        either_way = if has_picks { ", with or without your picks" } else { "" }
        <h2>"No chain keeps every day within {daily_limit} miles"</h2>
        <p>
          if is_reroute {
            "The least limit for the whole trip is {miles} miles{either_way}, counting the days already floated."
          } else {
            "The gentlest free chain has a day of {miles} miles{either_way}. Allow that, or try another date or more nights."
          }
        </p>
        <AllowButton miles={miles} on.allow={on.allow(value)}/>
      }
      :picks_in_the_way(with_picks, without) => {
        in_all = if is_reroute { " for the whole trip" } else { "" }
        <h2>"Your picks are in the way"</h2>
        <p>"Without them, a limit of {without} miles would do{in_all}."</p>
        <button on.click={on.clear_picks()}>"Clear my picks"</button>
        if with_picks is some(miles) {
          <p>"With them, it takes a limit of {miles} miles."</p>
          <AllowButton miles={miles} on.allow={on.allow(value)}/>
        } else {
          <p>"With them, there's no chain for {words.nights(nights)}."</p>
        }
      }
      :full_night(night) => {
        <h2>"No camp for {words.people(people)} is free on {words.day_name(night)}"</h2>
        <p>
          if is_reroute {
            "Try taking out before that night."
          } else {
            "Try another date, or a smaller group."
          }
        </p>
      }
      :pick_not_free(night) => {
        <h2>"The camp that you picked for {words.day_name(night)} can't be had"</h2>
        <p>
          if is_reroute {
            "It's taken, closed or too small, or the trip has stayed there. Clear your picks."
          } else {
            "It's taken, closed or too small for the group. Try another date, or clear your picks."
          }
        </p>
      }
      :no_chain => {
        <h2>"There aren't enough free camps for {words.nights(nights)}"</h2>
        <p>
          "Each night's camp has to be downstream of the last. "
          if is_reroute { "Try fewer nights." } else { "Try another date, or fewer nights." }
        </p>
      }
      :bad_launch(why) => <h2>{why}</h2>
      :too_many_nights => <h2>"A trip can't have more than {max_nights} nights in all"</h2>
      :offer(_) => {}
    }
    // Without their form, the request's fields would drop a bad entry as the person left them.
    <form id="reserve" hidden on.submit={}></form>
  </div>
}

view AllowButton(miles: Miles, on.allow: DailyLimit) {
  limit = DailyLimit.of(miles) else return

  <button on.click={on.allow(limit)}>"Allow {miles} miles"</button>
}
