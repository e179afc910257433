// A made-up river, so that a new outfit can try the app before typing in its own.
import calls
import server/backend { Staff, Tx }
import ../share/measures { Place }
import ./state { Camp, River, State }

const sample_river = River {
  name: "Kestrel River",
  put_in: Place { name: "Sawmill Bridge", mile: 0 },
  take_out: Place { name: "Ferry Landing", mile: 84 },
  time_zone: "America/Denver",
}

const sample_camps = [
  Camp { name: "Alder Bench", mile: 5.2, capacity: 12, remark: "Shady, with a short carry" },
  Camp { name: "Trapper's Bar", mile: 9.6, capacity: 24, remark: "Wide gravel bar on the left" },
  Camp { name: "Sheep Creek", mile: 13.1, capacity: 18, remark: "Fresh water at the creek" },
  Camp { name: "Big Pine", mile: 16.4, capacity: 30, remark: "Easy landing for a large group" },
  Camp {
    name: "Dipper Eddy",
    mile: 20.3,
    capacity: 8,
    remark: "Small eddy, so land one at a time",
  },
  Camp {
    name: "Sulphur Springs",
    mile: 24,
    capacity: 20,
    remark: "Hot springs, ten minutes' walk",
  },
  Camp { name: "Marble Ledge", mile: 27.7, capacity: 14, remark: "Rock ledges, and no shade" },
  Camp { name: "Homestead", mile: 31.5, capacity: 30, remark: "Old orchard. Watch for bears" },
  Camp { name: "Otter Bar", mile: 35.2, capacity: 16, remark: "Sandy beach with good swimming" },
  Camp { name: "Painted Wall", mile: 39.8, capacity: 22, remark: "Pictographs behind the camp" },
  Camp { name: "Last Chance", mile: 43.4, capacity: 26, remark: "The last camp above the gorge" },
  Camp { name: "Gorge Pocket", mile: 49.9, capacity: 10, remark: "Under water at high flows" },
  Camp { name: "Survivor's Beach", mile: 54.6, capacity: 28, remark: "Just below Anvil Rapid" },
  Camp { name: "Elk Meadow", mile: 58.1, capacity: 20, remark: "Morning sun" },
  Camp { name: "Veil Falls", mile: 62.3, capacity: 14, remark: "Trail to the waterfall" },
  Camp { name: "Cottonwood", mile: 66.5, capacity: 30, remark: "Deep shade all afternoon" },
  Camp { name: "Miner's Cabin", mile: 70.9, capacity: 18, remark: "Steep bank, flat on top" },
  Camp { name: "Heron Island", mile: 74.4, capacity: 24, remark: "Take the right channel" },
  Camp { name: "Goodbye Bar", mile: 79, capacity: 16, remark: "An hour from the take-out" },
]

export mutation load(_: Staff, edit db: State, edit tx: Tx) {
  if db.river is not none or db.camps.size() > 0 or db.trips.size() > 0 {
    fail calls.invalid("The river has already been set up, so the sample wasn't loaded.")
  }

  db.river = sample_river
  for camp in sample_camps { db.camps.insert(tx.new_id(), camp) }
}
