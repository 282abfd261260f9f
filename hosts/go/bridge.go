package reach

// // Go finds lib from this folder. With ${SRCDIR}, it would refuse a path such as "reach (1)".
// #cgo LDFLAGS: -Llib -lreach
// #include <stdlib.h>
// #include "lib/reach.h"
//
// static int64_t max_population(void) { return reach_max_population; }
import "C"

import (
	"embed"
	"fmt"
	"math"
	"runtime"
	"unsafe"
)

// Go ignores a folder of C files unless it's embedded. This makes the build cache notice a new
// library, and `go mod vendor` copy all of it. The linker leaves the unused copy out.
//
//go:embed lib
var _ embed.FS

var maxPopulation = int64(C.max_population())

// The library reads Go's clinics, trips and sites in place. These stop compiling if the layouts differ.
var (
	_ [unsafe.Sizeof(Clinic{})]byte         = [C.sizeof_reach_Clinic]byte{}
	_ [unsafe.Offsetof(Clinic{}.Room)]byte  = [unsafe.Offsetof(C.reach_Clinic{}.room)]byte{}
	_ [unsafe.Sizeof(Trip{})]byte           = [C.sizeof_reach_Trip]byte{}
	_ [unsafe.Offsetof(Trip{}.Clinic)]byte  = [unsafe.Offsetof(C.reach_Trip{}.clinic)]byte{}
	_ [unsafe.Offsetof(Trip{}.Minutes)]byte = [unsafe.Offsetof(C.reach_Trip{}.minutes)]byte{}
	_ [unsafe.Sizeof(Site{})]byte           = [C.sizeof_reach_Site]byte{}
	_ [unsafe.Offsetof(Site{}.Team)]byte    = [unsafe.Offsetof(C.reach_Site{}.team)]byte{}
	_ [unsafe.Offsetof(Site{}.Room)]byte    = [unsafe.Offsetof(C.reach_Site{}.room)]byte{}
	_ [unsafe.Offsetof(Site{}.Cost)]byte    = [unsafe.Offsetof(C.reach_Site{}.cost)]byte{}
)

// call holds what one call into the library needs. Its results are only valid until end.
type call struct {
	heap   *C.reach_Heap
	pinner runtime.Pinner
}

func beginCall() *call {
	// The reason that a call stopped is kept by its thread.
	runtime.LockOSThread()

	// The library keeps pointers to its heap, so that has to be in C's memory.
	heap := (*C.reach_Heap)(C.malloc(C.sizeof_reach_Heap))
	clear(unsafe.Slice((*byte)(unsafe.Pointer(heap)), C.sizeof_reach_Heap))
	return &call{heap: heap}
}

func (c *call) end() {
	C.reach_free_heap(c.heap)
	C.free(unsafe.Pointer(c.heap))
	c.pinner.Unpin()
	runtime.UnlockOSThread()
}

// lend returns a slice's address and length, and keeps it in place until the call ends.
func lend[To, From any](c *call, items []From) (*To, C.size_t) {
	if len(items) == 0 {
		return nil, 0
	}
	c.pinner.Pin(&items[0])
	return (*To)(unsafe.Pointer(&items[0])), C.size_t(len(items))
}

func (c *call) region(region Region) *C.reach_Region {
	lent := &C.reach_Region{max_minutes: C.uint16_t(region.MaxMinutes), target: C.uint16_t(region.Target)}
	lent.populations.data, lent.populations.size = lend[C.uint32_t](c, region.Populations)
	lent.clinics.data, lent.clinics.size = lend[C.reach_Clinic](c, region.Clinics)
	lent.trips.data, lent.trips.size = lend[C.reach_Trip](c, region.Trips)
	return lent
}

func (c *call) offer(offer Offer) *C.reach_Offer {
	lent := &C.reach_Offer{
		budget:      C.uint32_t(offer.Budget),
		posts:       C.uint32_t(offer.Posts),
		least_reach: C.uint32_t(offer.LeastReach),
		least_gain:  C.uint32_t(offer.LeastGain),
	}
	lent.sites.data, lent.sites.size = lend[C.reach_Site](c, offer.Sites)
	return lent
}

func (c *call) codes(codes []uint32) (lent C.reach_U32Slice) {
	lent.data, lent.size = lend[C.uint32_t](c, codes)
	return lent
}

func (c *call) scores(scores []float64) (lent C.reach_MutableF64Slice) {
	lent.data, lent.size = lend[C.double](c, scores)
	return lent
}

func assess(region Region, scores []float64) (Report, error) {
	c := beginCall()
	defer c.end()

	var result C.reach_ReportOrProblem
	if C.reach_try_assess(c.heap, c.region(region), c.scores(scores), &result) != C.reach_RETURNED {
		return Report{}, stopError()
	}
	if result.kind != C.reach_ReportOrProblem_ok {
		return Report{}, problemError((*C.reach_Problem)(unsafe.Pointer(&result.anon0)))
	}
	return goReport((*C.reach_Report)(unsafe.Pointer(&result.anon0))), nil
}

func placePosts(region Region, offered, leastGain uint32, scores []float64) (Plan, error) {
	c := beginCall()
	defer c.end()

	var result C.reach_PlanOrProblem
	status := C.reach_try_place_posts(c.heap, c.region(region), C.uint32_t(offered), c.scores(scores), C.uint32_t(leastGain), &result)
	if status != C.reach_RETURNED {
		return Plan{}, stopError()
	}
	if result.kind != C.reach_PlanOrProblem_ok {
		return Plan{}, problemError((*C.reach_Problem)(unsafe.Pointer(&result.anon0)))
	}
	return goPlan((*C.reach_Plan)(unsafe.Pointer(&result.anon0))), nil
}

func openClinics(region Region, offer Offer, scores []float64) (OpeningPlan, error) {
	c := beginCall()
	defer c.end()

	var result C.reach_OpeningPlanOrProblemOrSiteProblem
	if C.reach_try_open_clinics(c.heap, c.region(region), c.offer(offer), c.scores(scores), &result) != C.reach_RETURNED {
		return OpeningPlan{}, stopError()
	}
	if result.kind != C.reach_OpeningPlanOrProblemOrSiteProblem_ok {
		failure := (*C.reach_ProblemOrSiteProblem)(unsafe.Pointer(&result.anon0))
		if failure.kind == C.reach_ProblemOrSiteProblem_SiteProblem {
			return OpeningPlan{}, siteError((*C.reach_SiteProblem)(unsafe.Pointer(&failure.anon0)))
		}
		return OpeningPlan{}, problemError((*C.reach_Problem)(unsafe.Pointer(&failure.anon0)))
	}
	return goOpeningPlan((*C.reach_OpeningPlan)(unsafe.Pointer(&result.anon0))), nil
}

func assessByDistrict(region Region, codes []uint32, scores []float64) (Report, []District, error) {
	c := beginCall()
	defer c.end()

	var result C.reach_ReportDistrictListTupleOrDistrictProblemOrProblem
	if C.reach_try_assess_by_district(c.heap, c.region(region), c.codes(codes), c.scores(scores), &result) != C.reach_RETURNED {
		return Report{}, nil, stopError()
	}
	if result.kind != C.reach_ReportDistrictListTupleOrDistrictProblemOrProblem_ok {
		return Report{}, nil, byDistrictError((*C.reach_DistrictProblemOrProblem)(unsafe.Pointer(&result.anon0)))
	}

	answer := (*C.reach_ReportDistrictListTuple)(unsafe.Pointer(&result.anon0))
	return goReport(&answer.item0), goDistricts(answer.item1), nil
}

func placePostsByDistrict(region Region, codes []uint32, offered, leastGain uint32, scores []float64) (Plan, []District, error) {
	c := beginCall()
	defer c.end()

	var result C.reach_PlanDistrictListTupleOrDistrictProblemOrProblem
	status := C.reach_try_place_posts_by_district(c.heap, c.region(region), c.codes(codes), C.uint32_t(offered), c.scores(scores), C.uint32_t(leastGain), &result)
	if status != C.reach_RETURNED {
		return Plan{}, nil, stopError()
	}
	if result.kind != C.reach_PlanDistrictListTupleOrDistrictProblemOrProblem_ok {
		return Plan{}, nil, byDistrictError((*C.reach_DistrictProblemOrProblem)(unsafe.Pointer(&result.anon0)))
	}

	answer := (*C.reach_PlanDistrictListTuple)(unsafe.Pointer(&result.anon0))
	return goPlan(&answer.item0), goDistricts(answer.item1), nil
}

func openClinicsByDistrict(region Region, codes []uint32, offer Offer, scores []float64) (OpeningPlan, []District, error) {
	c := beginCall()
	defer c.end()

	var result C.reach_OpeningPlanDistrictListTupleOrDistrictProblemOrProblemOrSiteProblem
	status := C.reach_try_open_clinics_by_district(c.heap, c.region(region), c.codes(codes), c.offer(offer), c.scores(scores), &result)
	if status != C.reach_RETURNED {
		return OpeningPlan{}, nil, stopError()
	}
	if result.kind != C.reach_OpeningPlanDistrictListTupleOrDistrictProblemOrProblemOrSiteProblem_ok {
		failure := (*C.reach_DistrictProblemOrProblemOrSiteProblem)(unsafe.Pointer(&result.anon0))
		switch failure.kind {
		case C.reach_DistrictProblemOrProblemOrSiteProblem_DistrictProblem:
			return OpeningPlan{}, nil, ErrCodesLength
		case C.reach_DistrictProblemOrProblemOrSiteProblem_SiteProblem:
			return OpeningPlan{}, nil, siteError((*C.reach_SiteProblem)(unsafe.Pointer(&failure.anon0)))
		}
		return OpeningPlan{}, nil, problemError((*C.reach_Problem)(unsafe.Pointer(&failure.anon0)))
	}

	answer := (*C.reach_OpeningPlanDistrictListTuple)(unsafe.Pointer(&result.anon0))
	return goOpeningPlan(&answer.item0), goDistricts(answer.item1), nil
}

func goDistricts(list C.reach_DistrictList) []District {
	districts := make([]District, list.size)
	for i, item := range unsafe.Slice(list.data, list.size) {
		districts[i] = District{
			Code:                uint32(item.code),
			Population:          int64(item.population),
			MeanScore:           math.NaN(),
			UnreachedPopulation: int64(item.unreached_population),
		}
		if item.mean_score.is_some {
			districts[i].MeanScore = float64(item.mean_score.value)
		}
	}
	return districts
}

func goOpeningPlan(plan *C.reach_OpeningPlan) OpeningPlan {
	return OpeningPlan{
		Openings:           goOpenings(plan.openings),
		BudgetLeft:         int64(plan.budget_left),
		TeamPosts:          int(plan.team_posts),
		Rest:               goPlan(&plan.rest),
		WorseOff:           goInts(plan.worse_off),
		WorseOffPopulation: int64(plan.worse_off_population),
	}
}

func goOpenings(list C.reach_OpeningList) []Opening {
	openings := make([]Opening, list.size)
	for i, item := range unsafe.Slice(list.data, list.size) {
		openings[i] = Opening{Clinic: int(item.clinic), Brought: int64(item.brought), Dependents: int64(item.dependents)}
	}
	return openings
}

func goPlan(plan *C.reach_Plan) Plan {
	return Plan{
		Posts:    goInts(plan.posts),
		Added:    goInts(plan.added),
		Unplaced: int(plan.unplaced),
		After:    goReport(&plan.after),
	}
}

func goReport(report *C.reach_Report) Report {
	mean := math.NaN()
	if report.mean_score.is_some {
		mean = float64(report.mean_score.value)
	}
	return Report{
		Unreached:           goInts(report.unreached),
		UnreachedPopulation: int64(report.unreached_population),
		ReachedPopulation:   int64(report.reached_population),
		MeanScore:           mean,
		MissingWorkers:      float64(report.missing_workers),
		Shortfall:           float64(report.shortfall),
		UnreachedClinics:    goInts(report.unreached_clinics),
		UnreachedStaff:      goTotal(uint64(report.unreached_staff.high), uint64(report.unreached_staff.low)),
	}
}

// goTotal converts the halves of a 128-bit total, so that one that's too large can't seem small.
func goTotal(high, low uint64) int64 {
	if high > 0 || low > math.MaxInt64 {
		return math.MaxInt64
	}
	return int64(low)
}

func goInts(list C.reach_IntList) []int {
	ints := make([]int, list.size)
	for i, item := range unsafe.Slice(list.data, list.size) {
		ints[i] = int(item)
	}
	return ints
}

func stopError() error {
	return fmt.Errorf("%w: %s", ErrStopped, C.GoString(C.reach_stopped()))
}

func problemError(problem *C.reach_Problem) error {
	inTrip := func(err error) error {
		return &TripError{Index: int(*(*C.int64_t)(unsafe.Pointer(&problem.anon0))), Err: err}
	}

	switch problem.kind {
	case C.reach_Problem_no_target:
		return ErrNoTarget
	case C.reach_Problem_too_many_people:
		return ErrTooManyPeople
	case C.reach_Problem_wrong_number_of_scores:
		return ErrScoresLength
	case C.reach_Problem_unknown_settlement:
		return inTrip(ErrUnknownSettlement)
	case C.reach_Problem_unknown_clinic:
		return inTrip(ErrUnknownClinic)
	case C.reach_Problem_repeated_trip:
		return inTrip(ErrRepeatedTrip)
	}
	panic(fmt.Sprintf("reach: the library has a new kind of problem, %d", problem.kind))
}

func byDistrictError(failure *C.reach_DistrictProblemOrProblem) error {
	if failure.kind == C.reach_DistrictProblemOrProblem_DistrictProblem {
		return ErrCodesLength
	}
	return problemError((*C.reach_Problem)(unsafe.Pointer(&failure.anon0)))
}

func siteError(problem *C.reach_SiteProblem) error {
	inSite := func(err error) error {
		return &SiteError{Index: int(*(*C.int64_t)(unsafe.Pointer(&problem.anon0))), Err: err}
	}

	switch problem.kind {
	case C.reach_SiteProblem_unknown_clinic:
		return inSite(ErrUnknownClinic)
	case C.reach_SiteProblem_already_open:
		return inSite(ErrAlreadyOpen)
	case C.reach_SiteProblem_repeated_site:
		return inSite(ErrRepeatedSite)
	case C.reach_SiteProblem_no_team:
		return inSite(ErrNoTeam)
	case C.reach_SiteProblem_no_cost:
		return inSite(ErrNoCost)
	}
	panic(fmt.Sprintf("reach: the library has a new kind of problem with a site, %d", problem.kind))
}
