// What a plan that opens clinics is given, and the checks that its sites have to pass.

import ./region { Region }
import ./sharing { is_open }

// A closed clinic that could open. `team` is the staff that it would open with, and `room` is for
// posts on top of those.
pub data Site { clinic: u32, team: u32, room: u32, cost: u32 }

pub data Offer {
  // These may be in any order.
  sites: [Site],
  // The most that the openings may cost.
  budget: u32,
  // The teams come out of these first.
  posts: u32,
  // The fewest people that are worth an opening.
  least_reach: u32 = 0,
  // The least that a post has to gain, in thousandths of a worker. It doesn't apply to teams.
  least_gain: u32 = 0,
}

// Why a site was refused. The number in a case is a position in the sites.
pub type SiteProblem =
  | unknown_clinic(Int)
  | already_open(Int)
  | repeated_site(Int)
  | no_team(Int)
  | no_cost(Int)

// True if the library has to accept these sites.
pub spec fn are_valid_sites(region: Region, sites: [Site]) -> Bool {
  sites.all_distinct(site => site.clinic) and every site in sites {
    site.clinic < region.clinics.size
      and not is_open(region, site.clinic)
      and site.team > 0
      and site.cost > 0
  }
}

// True if the site that this problem names has that fault.
pub spec fn has_site_problem(region: Region, sites: [Site], problem: SiteProblem) -> Bool {
  match problem {
    :unknown_clinic(at) => sites.get(at) is some(site) and site.clinic >= region.clinics.size
    :already_open(at) => sites.get(at) is some(site) and is_open(region, site.clinic)
    :repeated_site(at) => sites.get(at) is some(site)
      and any other in sites[..at] { other.clinic == site.clinic }
    :no_team(at) => sites.get(at) is some(site) and site.team == 0
    :no_cost(at) => sites.get(at) is some(site) and site.cost == 0
  }
}

// Fails at the first site that can't be used, whether or not it would ever open.
pub fn check_sites(region: Region, sites: [Site]) fails SiteProblem {
  claim never panics
  claim succeeds == are_valid_sites(region, sites)
  claim if fails problem { has_site_problem(region, sites, problem) }

  var has_site = List.filled(region.clinics.size, false)
  for at, site in sites {
    invariant every clinic, is_named in has_site {
      is_named == any done in sites[..at] { done.clinic == clinic }
    }

    if site.clinic >= region.clinics.size { fail :unknown_clinic(at) }
    if not region.clinics[site.clinic].is_closed() { fail :already_open(at) }
    if has_site[site.clinic] { fail :repeated_site(at) }
    if site.team == 0 { fail :no_team(at) }
    if site.cost == 0 { fail :no_cost(at) }
    has_site[site.clinic] = true
  }
}
