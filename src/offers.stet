// What the planner has to answer, in terms of the book's rows alone. None of this runs: it's for
// the claims in planner.stet and search.stet, and knows nothing of how the search goes about it.
import time { Date }
import ../share/booking { Booking, Request, Route, Stop }
import ../share/measures { Miles }
import ./availability { can_be_had }
import ./planner { Inquiry, RerouteInquiry, ReroutePlan }
import ./search { OtherLaunch, Outcome }
import ./state { State }

pub spec fn asks_for(inquiry: Inquiry, today: Date, request: Request) -> Bool {
  request.launch == (inquiry.launch else today)
    and request.people == inquiry.people
    and request.nights == inquiry.nights
    and request.daily_limit == inquiry.daily_limit
}

// All that a leader wants of a route, apart from short days. Only a reroute has `slept`.
pub spec data Wish { request: Request, picks: List<Text>, own_trip: Text?, slept: List<Stop> = [] }

// Nights count from 0.
pub spec fn Wish.is_free(self, db: State, night: Int, camp_id: Str) -> Bool {
  can_be_had(db, camp_id, @request.night(night), @request.people, @own_trip)
    and every stop in @slept { stop.camp_id != camp_id }
}

pub spec fn is_picked(picks: [Text], night: Int, camp_id: Str) -> Bool {
  night >= picks.size or picks[night] == "" or picks[night] == camp_id
}

// Whether the leader could have this route, if they'd float `limit` miles a day.
pub spec fn Wish.is_met_by(self, db: State, route: Route, limit: Miles) -> Bool {
  @allows(db, route) and route.floats_within(limit)
}

// Whether they could have its camps, however far apart those are.
pub spec fn Wish.allows(self, db: State, route: Route) -> Bool {
  availability.is_on_the_map(db, route, @slept.size)
    and route.stops.size == @request.nights >= @slept.size
    and every night in 0..@slept.size { route.stops[night] == @slept[night] }
    and every night in @slept.size..@request.nights {
      @is_free(db, night, route.stops[night].camp_id)
        and is_picked(@picks, night, route.stops[night].camp_id)
    }
}

// Whether no route that they could have has a longest day that's shorter than this.
pub spec fn Wish.needs(self, db: State, miles: Miles) -> Bool {
  every rival: Route, limit: Miles {
    if @is_met_by(db, rival, limit) { miles <= limit }
  }
}

// Whether no route that they could have is gentler than this one, over the days still to come.
pub spec fn Wish.goes_on_best_by(self, db: State, route: Route) -> Bool {
  every rival: Route, limit: Miles {
    if @allows(db, rival) and rival.floats_on_within(@slept.size, limit) {
      route.floats_on_within(@slept.size, limit)
    }
  }
}

pub spec fn Wish.is_hopeless(self, db: State) -> Bool {
  every rival: Route, limit: Miles { not @is_met_by(db, rival, limit) }
}

// Whether this is the least daily limit with which they could have a route.
pub spec fn Wish.needs_just(self, db: State, miles: Miles) -> Bool {
  @needs(db, miles) and any route: Route { @is_met_by(db, route, miles) }
}

pub spec fn Wish.is_answered_by(self, db: State, today: Date, outcome: Outcome) -> Bool {
  if availability.launch_problem(@request.launch, today) is some(why) {
    return outcome == :bad_launch(why)
  }

  @comes_to(db, outcome)
}

pub spec fn Wish.without_picks(self) -> Wish { Wish { ..self, picks: [] } }

// A reason that blames the river has to be true of every free chain, whatever has been picked.
pub spec fn Wish.comes_to(self, db: State, outcome: Outcome) -> Bool {
  match outcome {
    :offer(booking) => booking.request == @request
      and @is_met_by(db, booking.route, @request.daily_limit)
      and @needs(db, booking.route.longest_day())
      and @goes_on_best_by(db, booking.route)
    :too_far(miles) =>
      miles > @request.daily_limit and @needs_just(db, miles) and @without_picks().needs(db, miles)
    :picks_in_the_way(with_picks, without) => @has_least_limit(db, with_picks)
      and @without_picks().needs_just(db, without)
      and if with_picks is some(miles) { miles > @request.daily_limit and miles > without }
    :full_night(date) => any night in @slept.size..@request.nights {
      date == @request.night(night) and every camp_id: Text { not @is_free(db, night, camp_id) }
    }
    :pick_not_free(date) => any night in @slept.size..min(@request.nights, @picks.size) {
      date == @request.night(night)
        and @picks[night] != ""
        and not @is_free(db, night, @picks[night])
    }
    :no_chain => @without_picks().is_hopeless(db)
    :bad_launch(_) | :too_many_nights => false
  }
}

// `least` is none if no limit would do.
pub spec fn Wish.has_least_limit(self, db: State, least: Miles?) -> Bool {
  if least is some(miles) { @needs_just(db, miles) } else { @is_hopeless(db) }
}

pub spec fn Wish.would_go_like(self, db: State, other: OtherLaunch) -> Bool {
  moved = Wish { ..self, request: Request { ..@request, launch: other.launch } }
  moved.has_least_limit(db, other.longest_day)
}

// Whether this plan is the answer to the inquiry, for a trip that has `was` as its booking.
pub spec fn answers_reroute(
  db: State,
  today: Date,
  was: Booking,
  inquiry: RerouteInquiry,
  plan: ReroutePlan,
) -> Bool {
  past = was.stops_before(today)
  plan.today == today
    and plan.nights == (inquiry.nights else (was.request.nights - past.size))
    and plan.daily_limit == (inquiry.daily_limit else was.request.daily_limit)
    and (plan.outcome is :too_many_nights) == (past.size + plan.nights > 30)
    and every asked: Request {
      if asked.launch == was.request.launch
          and asked.people == was.request.people
          and asked.nights == past.size + plan.nights
          and asked.daily_limit == plan.daily_limit {
        wish = Wish { request: asked, picks: inquiry.picks, own_trip: inquiry.trip_id, slept: past }
        wish.comes_to(db, plan.outcome)
      }
    }
}
