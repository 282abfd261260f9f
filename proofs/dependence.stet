part of dependence

spec fn usable_trips(region: Region, trips: [Trip], settlement: Int) -> [Trip] {
  trips.filter(trip => trip.settlement == settlement and is_usable(region, trip))
}

// True if these trips give a settlement just these options.
spec fn are_options(options: Options, region: Region, trips: [Trip], settlement: Int) -> Bool {
  usable = usable_trips(region, trips, settlement)
  match options {
    :no_clinic => usable.size == 0
    :only(clinic) => usable.size == 1 and usable[0].clinic == clinic
    :several => usable.size > 1
  }
}

spec fn own_dependents(region: Region, settlement: Int, clinic: Int) -> Int {
  if depends_on(region, settlement, clinic) { people_in(region, settlement) } else { 0 }
}

proof fn options_show_dependence(region: Region, settlement: Int, options: Options) {
  require is_valid(region), are_options(options, region, region.trips, settlement)
  claim if options is :only(clinic) { clinic < region.clinics.size }
  claim every at in 0..region.clinics.size {
    depends_on(region, settlement, at) == (options is :only(clinic) and clinic == at)
  }

  usable = usable_trips(region, region.trips, settlement)
  prove every trip in usable { is_within_reach(region, settlement, trip.clinic) }

  // No trip is repeated, so two of them are to different clinics.
  if usable.size > 1 {
    prove times_listed(region.trips, usable[0]) == 1
    prove usable[0].clinic != usable[1].clinic
  }
}
