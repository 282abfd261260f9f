// Package reach scores each settlement's access to health workers, opens clinics for those who are
// out of reach, and places new posts where shortages are deepest.
//
// It keeps no state, so any number of goroutines may call it at once, each with its own scores.
package reach

// Clinic is a place where health workers are posted. One with no staff and no room is closed: it
// takes no demand and puts nobody within reach, though its trips are still checked.
type Clinic struct {
	Staff uint32 // How many work there now.
	Room  uint32 // How many more posts it can take.
}

// Trip is one row of the travel-time table.
type Trip struct {
	Settlement uint32 // An index into Region.Populations.
	Clinic     uint32 // An index into Region.Clinics.
	Minutes    uint32
}

// Region is the input to a call, which reads it in place and never changes it. Nothing else may
// change its slices until the call returns.
type Region struct {
	Populations []uint32 // How many people live in each settlement.
	Clinics     []Clinic
	Trips       []Trip // In any order. A settlement can't reach a clinic that it has no trip to.
	MaxMinutes  uint16 // The longest trip that's still within reach.
	Target      uint16 // How many workers there should be for each 100,000 people.
}

// Report sums up a region's scores.
type Report struct {
	// The settlements that can't reach an open clinic, in order. No post can help them, and they're
	// left out of MeanScore, MissingWorkers and Shortfall.
	Unreached           []int
	UnreachedPopulation int64
	ReachedPopulation   int64

	// The mean score of the people who can reach a clinic, or NaN if nobody can.
	MeanScore float64
	// How many workers those people lack. One settlement's surplus doesn't make up for another's lack.
	MissingWorkers float64
	// The same, with each worker counted by the fraction of their settlement's need that's unmet.
	Shortfall float64

	// The open clinics that nobody can reach, in order. Their staff count for nobody, so check whether
	// their trips were left out.
	UnreachedClinics []int
	// Those clinics' staff. A total too large for an int64, which takes over two billion clinics, is
	// given as math.MaxInt64.
	UnreachedStaff int64
}

// Plan says where new posts go.
type Plan struct {
	Posts    []int  // The clinic of each post that was placed, in the order that they were chosen.
	Added    []int  // How many posts each clinic got.
	Unplaced int    // The posts that were left when no clinic with room could reduce the shortfall enough.
	After    Report // The region as it would be with the new posts filled.
}

// Site is a closed clinic that could open. One that isn't built yet is listed in the region as
// closed, with its trips.
type Site struct {
	Clinic uint32 // An index into Region.Clinics.
	Team   uint32 // The staff that it opens with, at least 1.
	Room   uint32 // How many posts it can take on top of those.
	Cost   uint32 // At least 1.
}

// Offer is what a plan that opens clinics has to spend. Like a Region, it's read in place.
type Offer struct {
	Sites      []Site // In any order, with at most one for each clinic.
	Budget     uint32 // The most that the openings may cost.
	Posts      uint32 // The teams come out of these first.
	LeastReach uint32 // The fewest people that are worth an opening.
	LeastGain  uint32 // As for PlacePostsWithLeastGain. It doesn't apply to teams.
}

// Opening is a site that opened.
type Opening struct {
	Clinic  int   // An index into Region.Clinics.
	Brought int64 // How many people could reach it, and no other open clinic, when it opened.

	// How many can reach it, and no other open clinic, once all of the plan's openings are made. With 0,
	// it alone could be dropped with nobody put out of reach. See README.md before dropping one.
	Dependents int64
}

// OpeningPlan says which clinics open, and where the other posts go.
type OpeningPlan struct {
	Openings   []Opening // In the order that they were chosen.
	BudgetLeft int64
	TeamPosts  int // How many of the posts went to teams.

	// The plan for the other posts, in the region where each opened clinic has its team and room.
	Rest Plan

	// The settlements whose score ends lower than in the region as given, in order.
	WorseOff           []int
	WorseOffPopulation int64
}

// District has the figures of the settlements that share one of the ministry's codes.
type District struct {
	Code       uint32
	Population int64 // All of its people, whether or not they can reach a clinic.

	// The mean score of its people who can reach a clinic, or NaN if nobody can.
	MeanScore float64
	// Its people who can't reach an open clinic. They're in Population, and not in MeanScore.
	UnreachedPopulation int64
}

// Assess fills scores with each settlement's access, in workers for each 100,000 people. It must
// have one item for each settlement, and is left as it was if the region is refused.
func Assess(region Region, scores []float64) (Report, error) {
	report, _, err := assess(region, nil, scores)
	return report, err
}

// PlacePosts places up to offered new posts, one at a time, each where it most reduces the
// shortfall. It fills scores as Assess would once those posts were filled.
func PlacePosts(region Region, offered uint32, scores []float64) (Plan, error) {
	return PlacePostsWithLeastGain(region, offered, 0, scores)
}

// PlacePostsWithLeastGain is PlacePosts, but it stops once no post would reduce the shortfall by at
// least leastGain thousandths of a worker, and leaves the rest unplaced. With 0, any help is enough.
// The last posts of a large city gain little too, so see README.md for how to choose it.
func PlacePostsWithLeastGain(region Region, offered, leastGain uint32, scores []float64) (Plan, error) {
	plan, _, err := placePosts(region, nil, offered, leastGain, scores)
	return plan, err
}

// OpenClinics opens sites one at a time, each the one that brings the most people within reach for
// its cost, until none can open. It then places the posts that their teams leave, and fills scores,
// as PlacePostsWithLeastGain would with those clinics open.
//
// A site opens only for people who are out of reach, and never to add room. README.md shows how to
// try one for people whose clinics are too small.
func OpenClinics(region Region, offer Offer, scores []float64) (OpeningPlan, error) {
	plan, _, err := openClinics(region, nil, offer, scores)
	return plan, err
}

// AssessByDistrict is Assess, and also lists each district that has a settlement, lowest code first.
// codes must have each settlement's district, or be empty to list none. It's read in place.
func AssessByDistrict(region Region, codes []uint32, scores []float64) (Report, []District, error) {
	return assess(region, codes, scores)
}

// PlacePostsByDistrict is PlacePostsWithLeastGain, and also lists the districts as AssessByDistrict
// would once the posts were filled. With a leastGain of 0, its plan is that of PlacePosts.
func PlacePostsByDistrict(region Region, codes []uint32, offered, leastGain uint32, scores []float64) (Plan, []District, error) {
	return placePosts(region, codes, offered, leastGain, scores)
}

// OpenClinicsByDistrict is OpenClinics, and also lists the districts as AssessByDistrict would once
// the clinics were open and the posts filled.
func OpenClinicsByDistrict(region Region, codes []uint32, offer Offer, scores []float64) (OpeningPlan, []District, error) {
	return openClinics(region, codes, offer, scores)
}
