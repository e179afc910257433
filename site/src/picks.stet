// The camps that a leader has picked for themselves. The address keeps them as one text, with an id
// for each night and commas between. A night that's left to the planner is blank.
import ../../share/booking { Route, Stop }
import ../../src/search { Outcome }

pub fn read(picks: Str) -> List<Text> { picks.split(',').list().map(id => Text(id)) }

pub fn has_any(picks: [Text]) -> Bool { picks.any(id => not id.is_empty()) }

pub fn of_route(route: Route) -> Text { route.stops.map(stop => copy stop.camp_id).join(",") }

pub fn with_pick(picks: Str, night: Int, camp_id: Str) -> Text {
  var ids = read(picks)
  while ids.size <= night { ids.push("") }
  ids[night] = camp_id
  while ids.last() == some("") { _ = ids.pop() }
  ids.join(",")
}

// If the picks are why there's no offer, NoOffer has the button instead.
pub view PicksInForce(outcome: Outcome, edit picks: Text) {
  if @picks.is_empty() or outcome is :picks_in_the_way(_, _) { return }
  <p class="row muted">
    "The planner is working around the camps that you've picked."
    <button class="link" on.click={@picks = ""}>"Clear my picks"</button>
  </p>
}

pub view CampPicker(night: Int, swaps: List<Stop>, edit picks: Text) {
  live picked = read(@picks).get(night) else ""

  if swaps.size > 1 or not @picked.is_empty() {
    <select
      class.picked={not @picked.is_empty()}
      aria-label="Pick a camp for night {night + 1}"
      value={@picked}
      on.change={@picks = with_pick(@picks, night, value)}
    >
      <option value="">
        if @picked.is_empty() { "Swap…" } else { "Let the planner choose" }
      </option>
      for stop in swaps key stop.camp_id {
        <option value={stop.camp_id}>
          if stop.camp_id == @picked { "Your pick" } else { "{stop.name}, mile {stop.mile}" }
        </option>
      }
    </select>
  }
}
