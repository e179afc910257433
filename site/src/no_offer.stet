// What a screen shows in place of an offer.
import ../../share/booking { DailyLimit, max_nights }
import ../../share/measures { Miles }
import ../../src/search { Outcome }
import ./picks
import ./request_fields { HiddenForm }
import ./words

// `advice` follows the heading, and comes from one of the two functions below.
pub view NoOffer(
  outcome: Outcome,
  advice: Text?,
  people: Int,
  nights: Int,
  daily_limit: DailyLimit,
  on.allow: DailyLimit,
  on.clear_picks,
) {
  <div class="card stack no-offer" role="status">
    <h2>
      match outcome {
        :too_far(_) => "No chain keeps every day within {daily_limit} miles"
        :picks_in_the_way(_, _) => "Your picks are in the way"
        :full_night(
          night
        ) => "No camp for {words.people(people)} is free on {words.day_name(night)}"
        :pick_not_free(night) => "The camp that you picked for {words.day_name(night)} can't be had"
        :no_chain => "There aren't enough free camps for {words.nights(nights)}"
        :bad_launch(why) => "{why}"
        :too_many_nights => "A trip can't have more than {max_nights} nights in all"
        :offer(_) => {}
      }
    </h2>
    if advice is some(text) { <p>{text}</p> }
    if outcome is :too_far(miles) { <AllowButton miles={miles} on.allow={on.allow(value)}/> }
    if outcome is :picks_in_the_way(with_picks, _) {
      <button on.click={on.clear_picks()}>"Clear my picks"</button>
      if with_picks is some(miles) {
        <p>"With them, it takes a limit of {miles} miles."</p>
        <AllowButton miles={miles} on.allow={on.allow(value)}/>
      } else {
        <p>"With them, there's no chain for {words.nights(nights)}."</p>
      }
    }
    <HiddenForm/>
  </div>
}

view AllowButton(miles: Miles, on.allow: DailyLimit) {
  limit = DailyLimit.of(miles) else return

  <button on.click={on.allow(limit)}>"Allow {miles} miles"</button>
}

pub fn planning_advice(outcome: Outcome, picked: [Text]) -> Text? {
  match outcome {
    :too_far(miles) => "The gentlest free chain has a day of {miles} miles{either_way(picked)}. Allow that, or try another date or more nights."
    :picks_in_the_way(_, without) => "Without them, a limit of {without} miles would do."
    :full_night(_) => "Try another date, or a smaller group."
    :pick_not_free(_) =>
      "It's taken, closed or too small for the group. Try another date, or clear your picks."
    :no_chain =>
      "Each night's camp has to be downstream of the last. Try another date, or fewer nights."
    :bad_launch(_) | :too_many_nights | :offer(_) => none
  }
}

// A trip that's on the river can't try another date or a smaller group.
pub fn rerouting_advice(outcome: Outcome, picked: [Text]) -> Text? {
  match outcome {
    :too_far(miles) => "The least limit for the whole trip is {miles} miles{either_way(picked)}, counting the days already floated."
    :picks_in_the_way(_, without) =>
      "Without them, a limit of {without} miles would do for the whole trip."
    :full_night(_) => "Try taking out before that night."
    :pick_not_free(_) =>
      "It's taken, closed or too small, or the trip has stayed there. Clear your picks."
    :no_chain => "Each night's camp has to be downstream of the last. Try fewer nights."
    :bad_launch(_) | :too_many_nights | :offer(_) => none
  }
}

fn either_way(picked: [Text]) -> Str {
  if picks.has_any(picked) { ", with or without your picks" } else { "" }
}
