// The real server against a plain list of trips. The proofs say that nothing wrong is saved, which
// a server that refused everything would satisfy too. This model says of each call whether it's
// accepted, from README.md and NOTES.md alone.
import calls { Seen }
import random
import server/scenarios { TestClient, kill, start, wait }
import ../share/booking { Booking }
import ./main { play }
import ./test_calls { close_camp, edit_camp, is_accepted, march, terms_of }
import ./test_outfit { booking_at, open_outfit }
import ./test_people { invited }
import ./trips { RerouteOffer }

with scenarios

// With so few camps and days, calls often get in each other's way.
const used_camps: List<Text> = ["Birch", "Cedar", "Elm"]

const chains: List<List<Text>> = [
  ["Birch"],
  ["Elm"],
  ["Birch", "Elm"],
  ["Cedar", "Elm"],
  ["Birch", "Cedar", "Elm"],
]

type Person = manager | ann | bo

// Days are those of March.
data Stay { launch: Int, camps: List<Text>, people: Int }
data Entry { id: Text, leader: Person, stay: Stay, is_canceled: Bool = false, reroutes: Int = 0 }

data Model {
  today: Int = 1,
  capacities: Map<Text, Int> =
    Map.of(used_camps, it => (copy it, if it == "Birch" { 10 } else { 20 })),
  closed: List<(Text, Int)> = [],
  entries: List<Entry> = [],
}

fn Entry.has(self, camp: Str, day: Int) -> Bool {
  not @is_canceled and @stay.camps.find(camp) is some(at) and @stay.launch + at == day
}

fn Model.has_room_for(self, stay: Stay, own_id: Str) -> Bool {
  for at, camp in stay.camps {
    day = stay.launch + at
    if (@capacities.get(camp) else never) < stay.people or @closed.has((camp, day)) { return false }
    if @entries.any(other => other.id != own_id and other.has(camp, day)) { return false }
  }

  stay.launch >= @today
}

fn Model.may_change(self, who: Person, entry: Entry) -> Bool {
  (who == entry.leader or who is :manager) and not entry.is_canceled and @today <= entry.stay.launch
}

fn Model.may_cancel(self, who: Person, entry: Entry) -> Bool {
  is_out = not entry.is_canceled and @today <= entry.stay.launch + entry.stay.camps.size
  @may_change(who, entry) or (who is :manager and is_out)
}

fn Model.may_restore(self, who: Person, entry: Entry) -> Bool {
  Stay { launch, camps, people } = entry.stay
  for at, camp in camps {
    if @entries.any(other => other.has(camp, launch + at)) { return false }
  }

  slept = max(@today - launch, 0)
  entry.is_canceled
    and @may_cancel(who, Entry { ..entry, is_canceled: false })
    and @has_room_for(Stay { launch: launch + slept, camps: camps[slept..], people }, entry.id)
}

fn Model.may_reroute(self, who: Person, entry: Entry, camps: [Text]) -> Bool {
  slept = @today - entry.stay.launch
  who is :manager
    and not entry.is_canceled
    and 1 <= slept <= min(entry.stay.camps.size, camps.size)
    and camps[..slept] == entry.stay.camps[..slept]
    and camps != entry.stay.camps
    and @has_room_for(Stay { ..entry.stay, launch: @today, camps: camps[slept..] }, entry.id)
}

fn Model.may_resize(self, who: Person, camp: Str, capacity: Int) -> Bool {
  who is :manager and @entries.all(entry => {
    is_coming = entry.stay.camps.find(camp) is some(at) and entry.stay.launch + at >= @today
    entry.is_canceled or not is_coming or entry.stay.people <= capacity
  })
}

fn booking_of(client: TestClient, stay: Stay) -> Booking {
  booking_at(client, stay.launch, stay.camps.map(it => it[..]), stay.people)
}

fn Model.take_a_step(edit self, clients: [TestClient], edit rng: random.Rng) {
  who = Person.all[rng.below(3)]
  client = clients[Int(who)]
  (camp, day) = (used_camps[rng.below(3)], max(@today + rng.below(5) - 1, 1))
  stay = Stay { launch: day, camps: chains[rng.below(chains.size)], people: 9 + rng.below(3) }
  at = max(@entries.size - 1 - rng.below(3), 0)  // The newest trips are the likeliest to be live.
  match rng.below(16) {
    0..=4 => {
      var id = ""
      reserving = Server.trips.reserve(Seen.of(booking_of(client, stay)), "Trip")
      expect is_accepted(() => id = client.send(reserving)) == @has_room_for(stay, "")
      if id != "" { @entries.push(Entry { id, leader: who, stay }) }
    }
    5..=8 if at < @entries.size => {
      entry = copy @entries[at]
      is_fine = @may_change(who, entry) and @has_room_for(stay, entry.id)
      changing = Server.trips.change(terms_of(client, entry.id), Seen.of(booking_of(client, stay)))
      expect is_accepted(() => client.send(changing)) == is_fine
      if is_fine { @entries[at].stay = stay }
    }
    9 | 10 if at < @entries.size => {
      is_fine = @may_cancel(who, @entries[at])
      canceling = Server.trips.cancel(terms_of(client, @entries[at].id))
      expect is_accepted(() => client.send(canceling)) == is_fine
      if is_fine { @entries[at].is_canceled = true }
    }
    11 | 12 => {
      capacity = 9 + rng.below(3)
      is_fine = @may_resize(who, camp, capacity)
      expect is_accepted(() => edit_camp(client, camp, it => it.capacity = capacity)) == is_fine
      if is_fine { @capacities[camp] = capacity }
    }
    13 => {
      is_fine = who is :manager and day >= @today
      expect is_accepted(() => close_camp(client, camp, day, day)) == is_fine
      if is_fine { @closed.push((camp, day)) }
    }
    else => if @today < 20 {
      wait(24h)
      @today += 1
    }
  }
}

// This prefers a trip that launched yesterday, since few others could be rerouted.
fn Model.try_a_reroute(edit self, clients: [TestClient], edit rng: random.Rng) {
  if @entries.is_empty() { return }
  who = if rng.below(4) == 0 { Person.ann } else { Person.manager }
  at = @entries.find_where(it => it.stay.launch == @today - 1) else rng.below(@entries.size)
  (client, entry) = (clients[Int(who)], copy @entries[at])
  stay = Stay { ..entry.stay, camps: chains[rng.below(chains.size)] }
  offer = RerouteOffer {
    trip_id: entry.id,
    date: march(@today),
    earlier_reroutes: entry.reroutes,
    booking: booking_of(client, stay),
  }

  is_fine = @may_reroute(who, entry, stay.camps)
  expect is_accepted(() => client.send(Server.trips.reroute(Seen.of(offer)))) == is_fine
  if is_fine {
    @entries[at] = Entry { ..entry, stay, reroutes: entry.reroutes + 1 }
  }
}

// This prefers the newest trip that's canceled, which is the likeliest not to be over.
fn Model.try_a_restore(edit self, clients: [TestClient], edit rng: random.Rng) {
  if @entries.is_empty() { return }
  who = Person.all[rng.below(3)]
  at = @entries.find_last_where(it => it.is_canceled) else rng.below(@entries.size)
  (client, is_fine) = (clients[Int(who)], @may_restore(who, @entries[at]))
  restoring = Server.trips.restore(terms_of(client, @entries[at].id))
  expect is_accepted(() => client.send(restoring)) == is_fine
  if is_fine { @entries[at].is_canceled = false }
}

fn Model.compare_with(self, client: TestClient) {
  listed = client.send(Server.trips.list(true)) + client.send(Server.trips.list(false))
  expect listed.size == @entries.size
  for entry in @entries {
    trip = listed.first_where(it => it.id == entry.id) else never
    Booking { request, route } = trip.booking
    camps_held = route.stops.map(stop => Text(stop.name))
    expect Stay { launch: request.launch.day, camps: camps_held, people: request.people }
      == entry.stay
    expect (trip.canceled_by is not none) == entry.is_canceled
    expect trip.reroutes.size == entry.reroutes
  }
}

test "the server accepts just what a plain book would, and keeps it over a restart" (seed: u32) {
  set_time_limit(2m)
  play(() => {
    clients = [open_outfit(), invited("ann"), invited("bo")]
    var model = Model {}, rng = random.new(seed)
    for step in 0..60 {
      if step == 30 {
        kill()
        start([])
      }

      model.take_a_step(clients, edit rng)
      if step % 2 == 1 { model.try_a_reroute(clients, edit rng) }
      if step % 4 == 0 { model.try_a_restore(clients, edit rng) }
      model.compare_with(clients[0])
    }
  })
}
