// What a screen shows in place of an offer.
import ../../share/booking { DailyLimit, max_nights }
import ../../share/measures { Miles }
import ../../src/planner { Outcome }
import ./request_fields { HiddenForm }
import ./words

// A trip that's being rerouted can't try another date or a smaller group.
pub view NoOffer(
  outcome: Outcome,
  people: Int,
  nights: Int,
  daily_limit: DailyLimit,
  is_reroute: Bool = false,
  has_picks: Bool,
  on.allow: DailyLimit,
  on.clear_picks,
) {
  <div class="card stack no-offer" role="status">
    match outcome {
      :too_far(miles) => {
        either_way = if has_picks { ", with or without your picks" } else { "" }
        <h2>"No chain keeps every day within {daily_limit} miles"</h2>
        <p>
          if is_reroute {
            "The least limit for the whole trip is {miles} miles{either_way}, counting the days already floated."
          } else {
            "The gentlest free chain has a day of {miles} miles{either_way}. Allow that, or try another date or more nights."
          }
        </p>
        <AllowButton miles={miles} on.allow={on.allow(value)}/>
      }
      :picks_in_the_way(with_picks, without) => {
        in_all = if is_reroute { " for the whole trip" } else { "" }
        <h2>"Your picks are in the way"</h2>
        <p>"Without them, a limit of {without} miles would do{in_all}."</p>
        <button on.click={on.clear_picks()}>"Clear my picks"</button>
        if with_picks is some(miles) {
          <p>"With them, it takes a limit of {miles} miles."</p>
          <AllowButton miles={miles} on.allow={on.allow(value)}/>
        } else {
          <p>"With them, there's no chain for {words.nights(nights)}."</p>
        }
      }
      :full_night(night) => {
        <h2>"No camp for {words.people(people)} is free on {words.day_name(night)}"</h2>
        <p>
          if is_reroute {
            "Try taking out before that night."
          } else {
            "Try another date, or a smaller group."
          }
        </p>
      }
      :pick_not_free(night) => {
        <h2>"The camp that you picked for {words.day_name(night)} can't be had"</h2>
        <p>
          if is_reroute {
            "It's taken, closed or too small, or the trip has stayed there. Clear your picks."
          } else {
            "It's taken, closed or too small for the group. Try another date, or clear your picks."
          }
        </p>
      }
      :no_chain => {
        <h2>"There aren't enough free camps for {words.nights(nights)}"</h2>
        <p>
          "Each night's camp has to be downstream of the last. "
          if is_reroute { "Try fewer nights." } else { "Try another date, or fewer nights." }
        </p>
      }
      :bad_launch(why) => <h2>{why}</h2>
      :too_many_nights => <h2>"A trip can't have more than {max_nights} nights in all"</h2>
      :offer(_) => {}
    }
    <HiddenForm/>
  </div>
}

view AllowButton(miles: Miles, on.allow: DailyLimit) {
  limit = DailyLimit.of(miles) else return

  <button on.click={on.allow(limit)}>"Allow {miles} miles"</button>
}
