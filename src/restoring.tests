// Restoring a canceled trip, by calls straight to the server.
import calls { Seen }
import tasks
import server/scenarios
import ../share/booking { Booking, Request, Route }
import ../share/measures { Place }
import ./camps
import ./closures
import ./main { play }
import ./notes
import ./river { Settings }
import ./test_books { play_on_book_before_restoring }
import ./test_calls {
  camp_named, cancel, close_camp, edit_camp, march, save_river, terms_of, trip_names, try_reroute,
  try_restore, wait_until_march,
}
import ./test_scouts { Outfit, by_cottonwood, camps_of, open_sample, reserve_at, scouts_camps }
import ./trips

with scenarios

test "a book from before trips could be restored opens with Scouts canceled, and Ann restores it" {
  play_on_book_before_restoring(outfit => {
    expect outfit.trip().canceled_by == "ann"
    expect try_restore(outfit.ann, outfit.scouts) == "Saved"
    expect outfit.trip().phase is :launching_today
    expect outfit.ann.send(Server.notes.of_trip(outfit.scouts)) == "Two vegetarians"
  })
}

test "its leader restores a trip through launch day, and a manager through take-out day" {
  play(() => {
    outfit = open_sample()
    Outfit { mo, ann, bo, scouts } = outfit
    for day in 1..=6 {
      wait_until_march(mo, day)
      before = outfit.trip()
      cancel(mo, scouts)
      expect try_restore(bo, scouts) == "Only this trip's leader or a manager can do that."
      if day > 2 {
        expect try_restore(ann, scouts)
          == "Its launch day has passed, so only a manager can restore this trip."
      }

      expect try_restore(if day > 2 { mo } else { ann }, scouts) == "Saved"
      expect try_restore(mo, scouts) == "This trip isn't canceled." and outfit.trip() == before
    }

    cancel(mo, scouts)
    wait_until_march(mo, 7)
    expect try_restore(mo, scouts) == "This trip is over." and outfit.trip().phase is :canceled
  })
}

type Mishap = taken | closed | too_small | moved | removed

// Each befalls Otter Bar, which Scouts had for March 3.
fn befall(outfit: Outfit, mishap: Mishap) {
  mo = outfit.mo
  match mishap {
    :taken => _ = reserve_at(outfit.bo, "Anglers", march(3), ["Otter Bar"], daily_limit: 80)
    :closed => close_camp(mo, "Otter Bar", 3, 3)
    :too_small => edit_camp(mo, "Otter Bar", camp => camp.capacity = 15)
    :moved => edit_camp(mo, "Otter Bar", camp => camp.mile = 35.3)
    :removed => mo.send(Server.camps.remove(Seen.of(camp_named(mo, "Otter Bar"))))
  }
}

table refusal_for(mishap: Mishap) -> Str {
  :taken     => "Otter Bar has since been taken for Mar 3 by “Anglers”. Nothing was saved."
  :closed    => "Otter Bar is closed on Mar 3 (Fire). Nothing was saved."
  :too_small => "Otter Bar doesn't hold 16 people. Nothing was saved."
  :moved     => "Otter Bar is no longer at mile 35.2. Nothing was saved."
  :removed   => "Otter Bar is no longer a camp. Nothing was saved."
}

test "a camp that has gone stops a restore until its night has passed, or for good if it's taken" {
  play(() => {
    (outfit, mishap) = (open_sample(), each(Mishap.all))
    Outfit { mo, ann, bo: _, scouts } = outfit
    booking = outfit.trip().booking
    cancel(ann, scouts)
    befall(outfit, mishap)
    for day in 1..=3 {
      wait_until_march(mo, day)
      expect try_restore(mo, scouts) == refusal_for(mishap) and outfit.trip().canceled_by == "ann"
    }

    wait_until_march(mo, 4)
    expect try_restore(mo, scouts) == if mishap is :taken { refusal_for(mishap) } else { "Saved" }
    expect outfit.trip().booking == booking
  })
}

test "a camp that was closed before the trip was canceled has to be reopened first" {
  play(() => {
    Outfit { mo, ann, bo: _, scouts } = open_sample()
    close_camp(mo, "Otter Bar", 3, 3)
    cancel(ann, scouts)
    expect try_restore(ann, scouts) == refusal_for(:closed)
    closure = copy mo.send(Server.closures.ahead())[0]
    mo.send(Server.closures.reopen(closure.camp_id, closure.id))
    expect try_restore(ann, scouts) == "Saved"
  })
}

test "a camp that's both taken and closed is first said to be taken, by its new name" {
  play(() => {
    Outfit { mo, ann, bo, scouts } = open_sample()
    cancel(ann, scouts)
    anglers = reserve_at(bo, "Anglers", march(2), scouts_camps)
    edit_camp(mo, "Big Pine", camp => camp.name = "Tall Pine")
    close_camp(mo, "Tall Pine", 2, 2)
    expect try_restore(ann, scouts)
      == "Tall Pine has since been taken for Mar 2 by “Anglers”. Nothing was saved."
    cancel(bo, anglers)
    expect try_restore(ann, scouts) == "Tall Pine is closed on Mar 2 (Fire). Nothing was saved."
  })
}

test "a put-in or take-out that has moved stops a restore, and new names don't" {
  play(() => {
    outfit = open_sample()
    Outfit { mo, ann, bo: _, scouts } = outfit
    settings = mo.send(Server.river.overview()).settings else never
    cancel(ann, scouts)
    for moved in [
      Settings { ..settings, put_in: Place { ..settings.put_in, mile: 1 } },
      Settings { ..settings, take_out: Place { ..settings.take_out, mile: 83 } },
    ] {
      save_river(mo, moved)
      expect try_restore(ann, scouts)
        == "The put-in or the take-out has moved since this trip was canceled. Nothing was saved."
    }

    save_river(mo, Settings { ..settings, put_in: Place { name: "New Bridge", mile: 0 } })
    edit_camp(mo, "Otter Bar", camp => camp.name = "Beaver Bar")
    edit_camp(mo, "Beaver Bar", camp => camp.capacity = 15)
    expect try_restore(ann, scouts) == "Beaver Bar doesn't hold 16 people. Nothing was saved."
    edit_camp(mo, "Beaver Bar", camp => camp.capacity = 16)
    expect try_restore(ann, scouts) == "Saved"
      and camps_of(outfit.trip().booking)[1] == "Beaver Bar"
  })
}

test "a trip that has been changed since can't be restored from an old screen" {
  play(() => {
    Outfit { mo, ann, bo: _, scouts } = open_sample()
    cancel(ann, scouts)
    as_it_was = terms_of(ann, scouts)
    Booking { request, route } = as_it_was.value.booking
    expect try_restore(mo, scouts) == "Saved"
    later = Booking { request: Request { ..request, launch: march(9) }, route }
    mo.send(Server.trips.change(as_it_was, Seen.of(later)))
    cancel(mo, scouts)
    expect ann.send(Server.trips.restore(as_it_was)) fails e and e.code == "changed_elsewhere"
  })
}

test "a restored trip can be rerouted, even by an offer from before it was canceled" {
  play(() => {
    outfit = open_sample()
    wait_until_march(outfit.mo, 4)
    offer = by_cottonwood(outfit)
    cancel(outfit.mo, outfit.scouts)
    expect try_restore(outfit.mo, outfit.scouts) == "Saved"
    expect try_reroute(outfit.mo, offer) == "Saved" and outfit.trip().reroutes.size == 1
  })
}

test "of two restores and a reservation that want one camp at once, just one is saved" {
  set_time_limit(3m)
  play(() => {
    outfit = open_sample()
    Outfit { mo, ann, bo, scouts } = outfit
    cancel(ann, scouts)
    terms = terms_of(ann, scouts)
    request = Request { launch: march(5), people: 8, nights: 1, daily_limit: 80 }
    route = Route { ..terms.value.booking.route, stops: [terms.value.booking.route.stops[3]] }
    (anns, mos, bos) = simulate(only: [], () => {
      tasks.all(
        () => ann.post_call(Server.trips.restore(terms)).status(),
        () => mo.post_call(Server.trips.restore(terms)).status(),
        () => bo.post_call(Server.trips.reserve(Seen.of(Booking { request, route }), "Bo's"))
          .status(),
      )
    })

    expect [anns, mos, bos].sorted() == if bos == 200 { [200, 400, 400] } else { [200, 400, 403] }
    expect (outfit.trip().phase is :canceled) == (bos == 200)
    expect trip_names(bo) == if bos == 200 { ["Scouts", "Bo's"] } else { ["Scouts"] }
  })
}
