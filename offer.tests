import ./region { Clinic }

fn site(clinic: u32, team: u32, room: u32, cost: u32) -> Site { Site { clinic, team, room, cost } }

// The first two are open.
const clinics: List<Clinic> = [
  Clinic { staff: 1, room: 0 },
  Clinic { staff: 0, room: 1 },
  Clinic { staff: 0, room: 0 },
  Clinic { staff: 0, room: 0 },
]

fn check(sites: [Site]) {
  check_sites(Region { populations: [], clinics, trips: [], max_minutes: 60, target: 400 }, sites)
}

test "sites may be in any order, and need no room" {
  check([])
  check([site(3, 1, 0, 1), site(2, u32.max_value(), u32.max_value(), u32.max_value())])
}

test "a site has to name a closed clinic that no other site does" {
  first = site(3, 1, 0, 1)
  expect check([first, site(each(4, u32.max_value()), 1, 0, 1)]) fails :unknown_clinic(1)
  expect check([first, site(each(0, 1), 1, 0, 1)]) fails :already_open(1)
  expect check([first, site(2, 1, 0, 1), site(3, 5, 5, 5)]) fails :repeated_site(2)
}

test "a site needs a team and a cost" {
  expect check([site(3, 1, 0, 1), site(2, 0, 9, 1)]) fails :no_team(1)
  expect check([site(3, 1, 0, 1), site(2, 1, 9, 0)]) fails :no_cost(1)
}

test "the first faulty site is the one that's named" {
  expect check([site(2, 1, 0, 0), site(9, 1, 0, 1)]) fails :no_cost(0)
}
