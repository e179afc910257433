// The forms that save an offer, and when a press of one does. It's stopped by the first of these:
// 1. One of the request's fields can't be read.
// 2. For Change, the trip differs from when the screen started from it. That stops every press.
// 3. The offer for what has been entered hasn't come yet.
// 4. They may not have read the offer, since it follows other people's reservations. For Reroute,
//    that includes someone else's reroute. They're told so, and the next press saves.
//
// The server may still refuse an offer that has just gone, which sends them to the one in its
// place. A form only has the offer that was pressed, so it calls `on.refuse` for the screen to mark
// the new one as read. Reserve and Change leave it unread if their form has gone meanwhile.
import calls { Seen }
import router
import widgets/toasts
import ../../share/booking { Booking }
import ../../share/stale { is_stale }
import ../../src/planner { Inquiry, RerouteInquiry }
import ../../src/trips { RerouteOffer, Terms, Trip }
import ./changing
import ./layout { Field }
import ./request_fields { OfferForm }
import ./words

// What someone has read and saved of a screen's offers. `entered` is the inquiry in its fields, and
// `answered` is the one that `offer` is for. It belongs to the screen, since a form comes and goes.
pub helper reading<Q: Equal + Copy + Owned, T: Equal + Copy + Owned>(
  entered: Q,
  answered: Q?,
  offer: T?,
) {
  pub var last_read: T? = none
  pub var just_saved: T? = none  // The screen stays until the trip's own has come.
  pub live is_read = offer == @last_read

  // People read the answer to what they've just asked, but may miss a later change to it.
  task note_first_offer {
    restart on answered

    mark_read()
  }

  pub fn mark_read() { @last_read = offer }
  pub fn mark_saved(saved: T) { @just_saved = saved }

  pub fn check_has_come() {
    if answered != entered {
      fail calls.invalid("The offer for what you've entered hasn't come yet.")
    }
  }
}

// ## Reserve and Change

// allow(unchecked-edit): deciding_on would forget what was read whenever there's no offer.
fn read_booking(booking: Booking, offers: reading<Inquiry, Booking>) -> Seen<Booking> {
  offers.check_has_come()
  if not offers.is_read {
    offers.mark_read()
    fail calls.invalid("The offer has changed since you asked for it. Read it, and press again.")
  }

  Seen.of(booking)
}

pub view ReserveForm(
  booking: Booking,
  offers: reading<Inquiry, Booking>,
  edit name: Text,
  on.refuse,
) {
  <OfferForm
    on.submit={
      id = await Server.trips.reserve(read_booking(booking, offers), form) catch refusal {
        if is_stale(refusal) { on.refuse() }
        fail refusal
      }

      show_trip(id, "The camps are reserved.")
    }
  >
    <Field
      label="Trip name"
      name="name"
      value={edit @name}
      placeholder="Such as Alvarez family reunion"
      required
    />
    <button class="primary">
      "Reserve {words.nights(booking.request.nights)} for {words.people(booking.request.people)}"
    </button>
  </OfferForm>
}

// Whether someone else has changed the trip. `was` is the stamp that the screen started from.
pub fn has_changed(trip: Trip, was: Text?, offers: reading<Inquiry, Booking>) -> Bool {
  was != changing.stamp(trip.booking) and offers.just_saved != trip.booking
}

pub view ChangeForm(
  booking: Booking,
  offers: reading<Inquiry, Booking>,
  trip: Trip,
  was: Text?,
  on.refuse,
) {
  // The server checks these in turn, for a change that the screen hasn't heard of yet.
  // allow(unchecked-edit): deciding_on would only stop one press, and would forget at a reload.
  fn terms() -> Seen<Terms> {
    if has_changed(trip, was, offers) {
      fail calls.invalid("Nothing was saved. First start from the trip as it is now, above.")
    }

    Seen.of(Terms { id: trip.id, booking: trip.booking })
  }

  <OfferForm
    on.submit={
      request_fields.avoid_browser_bubble(form)
      await Server.trips.change(terms(), read_booking(booking, offers)) catch refusal {
        if is_stale(refusal) { on.refuse() }
        fail refusal
      }

      offers.mark_saved(booking)
      show_trip(trip.id, "The camps are reserved.")
    }
  >
    <button class="primary" name="pressed" value="save">"Change to these camps"</button>
  </OfferForm>
}

// ## Reroute

// `known_reroutes` is how many of the trip's reroutes the manager has been told of. Asking for
// another offer doesn't tell them of any.
pub view RerouteForm(
  offer: RerouteOffer,
  offers: reading<RerouteInquiry, RerouteOffer>,
  edit known_reroutes: Size,
  on.refuse,
) {
  // allow(unchecked-edit): deciding_on would forget what was read whenever there's no offer.
  fn read_offer() -> Seen<RerouteOffer> {
    offers.check_has_come()
    why: Text = match offers.last_read {
      _ if @known_reroutes != offer.earlier_reroutes => "This trip has just been rerouted."
      _ if offers.is_read => return Seen.of(offer)
      some(was) if was.date != offer.date => "It's now {words.day_name(offer.date)} on the river."
      else => "The free camps have changed since you asked."
    }

    offers.mark_read()
    @known_reroutes = offer.earlier_reroutes
    fail calls.invalid("{why} Read the new offer, and press again.")
  }

  <OfferForm
    on.submit={
      request_fields.avoid_browser_bubble(form)
      await Server.trips.reroute(read_offer()) catch refusal {
        if is_stale(refusal) { await on.refuse() }
        fail refusal
      }

      offers.mark_saved(offer)
      show_trip(offer.trip_id, "The trip is rerouted.")
    }
  >
    <button class="primary" name="pressed" value="save">"Save this route"</button>
  </OfferForm>
}

fn show_trip(id: Str, news: Str) {
  toasts.show(news, kind: :success)
  router.push("/trips/{id}")
}
