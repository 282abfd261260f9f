fn trip(settlement: u32, clinic: u32, minutes: u32) -> Trip { Trip { settlement, clinic, minutes } }

const two_villages: List<u32> = [100, 200]
const two_clinics: List<Clinic> = [Clinic { staff: 1, room: 0 }, Clinic { staff: 1, room: 0 }]

fn region_with(trips: [Trip]) -> Region {
  Region { populations: two_villages, clinics: two_clinics, trips, max_minutes: 60, target: 445 }
}

test "trips are grouped by clinic, in order of settlement" {
  trips = [trip(1, 1, 5), trip(0, 1, 90)]
  expect region_with(trips).checked_trips_by_clinic() == [[], [trip(0, 1, 90), trip(1, 1, 5)]]
}

test "a trip to or from an unknown place is refused, however long it is" {
  minutes: u32 = each(5, 999)
  expect region_with([trip(0, 0, 5), trip(2, 0, minutes)])
    .checked_trips_by_clinic() fails :unknown_settlement(1)
  expect region_with([trip(0, 2, minutes)]).checked_trips_by_clinic() fails :unknown_clinic(0)
}

test "a second trip between the same places is refused, whatever its time" {
  trips = [trip(1, 0, 5), trip(0, 0, 5), trip(1, 1, 5), trip(1, 0, each(4, 5, 999)), trip(0, 1, 5)]
  expect region_with(trips).checked_trips_by_clinic() fails :repeated_trip(3)
}

test "a region needs a target" {
  expect Region { ..region_with([]), target: 0 }.checked_trips_by_clinic() fails :no_target
}

test "a region may have 30 billion people, and no more" {
  var populations = List.filled(10, u32(3_000_000_000))
  expect Region { ..region_with([]), populations }.checked_trips_by_clinic().size == 2

  populations.push(1)
  expect Region { ..region_with([]), populations }.checked_trips_by_clinic() fails :too_many_people
}

test "a trip of exactly the longest time is within reach" {
  region = region_with([])
  expect [0, 30, 60, 61].map(minutes => region.weight(trip(0, 0, u32(minutes)))) == [61, 31, 1, 0]
  expect region.weight(trip(0, 0, u32.max_value())) == 0
}

test "a settlement's weights add up over its clinics" {
  expect region_with([trip(0, 0, 1), trip(1, 0, 61), trip(0, 1, 41)]).total_weights() == [80, 0]
}
