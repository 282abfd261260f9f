part of siting

pub proof fn brought_fit(region: Region, opened: [Int], clinic: Int) {
  require is_valid(region)
  claim 0 <= people_brought(region, opened, clinic) <= 30_000_000_000

  bounds.people_fit(region)
}

// No clinic brings more people once another has opened, and that one brings nobody.
pub proof fn opening_lowers_the_rest(region: Region, opened: [Int], next: Int, clinic: Int) {
  claim 0
    <= people_brought(region, opened + [next], clinic)
    <= people_brought(region, opened, clinic)
  claim people_brought(region, opened + [next], next) == 0
}
