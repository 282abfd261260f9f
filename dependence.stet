// Counts the people who depend on each clinic, because it's the only open one that they can reach.

part proofs/dependence

import ./region { Region, Trip, is_valid, max_population, times_listed }
import ./sharing { is_usable, is_within_reach, people_in }
import ./siting { depends_on, people_depending }

// The open clinics that a settlement can reach.
type Options = no_clinic | only(u32) | several

// Returns how many people depend on each clinic.
pub fn dependents_by_clinic(region: Region) -> List<Int> {
  proved require is_valid(region)
  claim never panics
  claim result.size == region.clinics.size
  claim every clinic, people in result { people == people_depending(region, clinic) }

  var counts = List.filled(region.clinics.size, 0)
  for settlement, own in options_by_settlement(region) {
    invariant every clinic, count in counts {
      count == range_list(0, settlement).sum(at => own_dependents(region, at, clinic))
    }

    invariant every count in counts { 0 <= count <= region.populations[..settlement].sum() }

    proof options_show_dependence(region, settlement, own)
    prove region.populations[..settlement].sum() + region.populations[settlement] <= max_population
    if own is :only(clinic) { counts[clinic] += region.populations[settlement] }
  }

  counts
}

fn options_by_settlement(region: Region) -> List<Options> {
  proved require is_valid(region)
  claim never panics
  claim result.size == region.populations.size
  claim every settlement, own in result { are_options(own, region, region.trips, settlement) }

  var options = List.filled(region.populations.size, Options.no_clinic)
  for at, trip in region.trips {
    invariant every settlement, own in options {
      are_options(own, region, region.trips[..at], settlement)
    }

    if region.weight(trip) == 0 { continue }

    edit own = options[trip.settlement]
    own = if own is :no_clinic { :only(trip.clinic) } else { :several }
  }

  options
}
