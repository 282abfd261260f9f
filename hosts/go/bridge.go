package reach

// // Go finds lib from this folder. With ${SRCDIR}, it would refuse a path such as "reach (1)".
// #cgo LDFLAGS: -Llib -lreach
// #include <stdlib.h>
// #include "lib/reach.h"
//
// static int64_t max_population(void) { return reach_max_population; }
import "C"

import (
	"embed"
	"fmt"
	"math"
	"runtime"
	"unsafe"
)

// Go ignores a folder of C files unless it's embedded. This makes the build cache notice a new
// library, and `go mod vendor` copy all of it. The linker leaves the unused copy out.
//
//go:embed lib
var _ embed.FS

var maxPopulation = int64(C.max_population())

// The library reads Go's clinics, trips and sites in place. These stop compiling if the layouts differ.
var (
	_ [unsafe.Sizeof(Clinic{})]byte         = [C.sizeof_reach_Clinic]byte{}
	_ [unsafe.Offsetof(Clinic{}.Room)]byte  = [unsafe.Offsetof(C.reach_Clinic{}.room)]byte{}
	_ [unsafe.Sizeof(Trip{})]byte           = [C.sizeof_reach_Trip]byte{}
	_ [unsafe.Offsetof(Trip{}.Clinic)]byte  = [unsafe.Offsetof(C.reach_Trip{}.clinic)]byte{}
	_ [unsafe.Offsetof(Trip{}.Minutes)]byte = [unsafe.Offsetof(C.reach_Trip{}.minutes)]byte{}
	_ [unsafe.Sizeof(Site{})]byte           = [C.sizeof_reach_Site]byte{}
	_ [unsafe.Offsetof(Site{}.Team)]byte    = [unsafe.Offsetof(C.reach_Site{}.team)]byte{}
	_ [unsafe.Offsetof(Site{}.Room)]byte    = [unsafe.Offsetof(C.reach_Site{}.room)]byte{}
	_ [unsafe.Offsetof(Site{}.Cost)]byte    = [unsafe.Offsetof(C.reach_Site{}.cost)]byte{}
)

// Each call's result has a C type of its own, but unpack reads them all as it does that of opening
// clinics, which can be refused in the most ways.
type refusal = C.reach_DistrictProblemOrProblemOrSiteProblem

const (
	answered         = C.reach_OpeningPlanDistrictListTupleOrDistrictProblemOrProblemOrSiteProblem_ok
	refusedForCodes  = C.reach_DistrictProblemOrProblemOrSiteProblem_DistrictProblem
	refusedForRegion = C.reach_DistrictProblemOrProblemOrSiteProblem_Problem
	refusedForSite   = C.reach_DistrictProblemOrProblemOrSiteProblem_SiteProblem
)

// These stop compiling if the other results differ from that one.
var (
	_ [answered]byte                         = [C.reach_ReportDistrictListTupleOrDistrictProblemOrProblem_ok]byte{}
	_ [answered]byte                         = [C.reach_PlanDistrictListTupleOrDistrictProblemOrProblem_ok]byte{}
	_ [refusedForCodes]byte                  = [C.reach_DistrictProblemOrProblem_DistrictProblem]byte{}
	_ [refusedForRegion]byte                 = [C.reach_DistrictProblemOrProblem_Problem]byte{}
	_ [unsafe.Sizeof(refusal{})]byte         = [C.sizeof_reach_DistrictProblemOrProblem]byte{}
	_ [unsafe.Offsetof(refusal{}.anon0)]byte = [unsafe.Offsetof(C.reach_DistrictProblemOrProblem{}.anon0)]byte{}
)

// call holds what one call into the library needs. Its results are only valid until end.
type call struct {
	heap   *C.reach_Heap
	pinner runtime.Pinner
}

func beginCall() *call {
	// The reason that a call stopped is kept by its thread.
	runtime.LockOSThread()

	// The library keeps pointers to its heap, so that has to be in C's memory.
	heap := (*C.reach_Heap)(C.malloc(C.sizeof_reach_Heap))
	clear(unsafe.Slice((*byte)(unsafe.Pointer(heap)), C.sizeof_reach_Heap))
	return &call{heap: heap}
}

func (c *call) end() {
	C.reach_free_heap(c.heap)
	C.free(unsafe.Pointer(c.heap))
	c.pinner.Unpin()
	runtime.UnlockOSThread()
}

// lend returns a slice's address and length, and keeps it in place until the call ends.
func lend[To, From any](c *call, items []From) (*To, C.size_t) {
	if len(items) == 0 {
		return nil, 0
	}
	c.pinner.Pin(&items[0])
	return (*To)(unsafe.Pointer(&items[0])), C.size_t(len(items))
}

func (c *call) region(region Region) *C.reach_Region {
	lent := &C.reach_Region{max_minutes: C.uint16_t(region.MaxMinutes), target: C.uint16_t(region.Target)}
	lent.populations.data, lent.populations.size = lend[C.uint32_t](c, region.Populations)
	lent.clinics.data, lent.clinics.size = lend[C.reach_Clinic](c, region.Clinics)
	lent.trips.data, lent.trips.size = lend[C.reach_Trip](c, region.Trips)
	return lent
}

func (c *call) offer(offer Offer) *C.reach_Offer {
	lent := &C.reach_Offer{
		budget:      C.uint32_t(offer.Budget),
		posts:       C.uint32_t(offer.Posts),
		least_reach: C.uint32_t(offer.LeastReach),
		least_gain:  C.uint32_t(offer.LeastGain),
	}
	lent.sites.data, lent.sites.size = lend[C.reach_Site](c, offer.Sites)
	return lent
}

func (c *call) codes(codes []uint32) (lent C.reach_U32Slice) {
	lent.data, lent.size = lend[C.uint32_t](c, codes)
	return lent
}

func (c *call) scores(scores []float64) (lent C.reach_MutableF64Slice) {
	lent.data, lent.size = lend[C.double](c, scores)
	return lent
}

// Each job has one call here, by district. With no codes, the library lists no districts.

func assess(region Region, codes []uint32, scores []float64) (Report, []District, error) {
	c := beginCall()
	defer c.end()

	var result C.reach_ReportDistrictListTupleOrDistrictProblemOrProblem
	status := C.reach_try_assess_by_district(c.heap, c.region(region), c.codes(codes), c.scores(scores), &result)
	answer, err := unpack[C.reach_ReportDistrictListTuple](status, result.kind, &result.anon0)
	if err != nil {
		return Report{}, nil, err
	}
	return goReport(&answer.item0), goDistricts(answer.item1), nil
}

func placePosts(region Region, codes []uint32, offered, leastGain uint32, scores []float64) (Plan, []District, error) {
	c := beginCall()
	defer c.end()

	var result C.reach_PlanDistrictListTupleOrDistrictProblemOrProblem
	status := C.reach_try_place_posts_by_district(c.heap, c.region(region), c.codes(codes), C.uint32_t(offered), c.scores(scores), C.uint32_t(leastGain), &result)
	answer, err := unpack[C.reach_PlanDistrictListTuple](status, result.kind, &result.anon0)
	if err != nil {
		return Plan{}, nil, err
	}
	return goPlan(&answer.item0), goDistricts(answer.item1), nil
}

func openClinics(region Region, codes []uint32, offer Offer, scores []float64) (OpeningPlan, []District, error) {
	c := beginCall()
	defer c.end()

	var result C.reach_OpeningPlanDistrictListTupleOrDistrictProblemOrProblemOrSiteProblem
	status := C.reach_try_open_clinics_by_district(c.heap, c.region(region), c.codes(codes), c.offer(offer), c.scores(scores), &result)
	answer, err := unpack[C.reach_OpeningPlanDistrictListTuple](status, result.kind, &result.anon0)
	if err != nil {
		return OpeningPlan{}, nil, err
	}
	return goOpeningPlan(&answer.item0), goDistricts(answer.item1), nil
}

// unpack returns the answer in a result's union, or else why the call was stopped or refused.
func unpack[Answer, Union any](status C.reach_TryStatus, kind C.uint8_t, union *Union) (*Answer, error) {
	if status != C.reach_RETURNED {
		return nil, fmt.Errorf("%w: %s", ErrStopped, C.GoString(C.reach_stopped()))
	}
	if kind != answered {
		return nil, refusalError(as[refusal](union))
	}
	return as[Answer](union), nil
}

// as returns one member of a C union, which Go sees only as bytes.
func as[Member, Union any](union *Union) *Member {
	return (*Member)(unsafe.Pointer(union))
}

func goDistricts(list C.reach_DistrictList) []District {
	districts := make([]District, list.size)
	for i, item := range unsafe.Slice(list.data, list.size) {
		districts[i] = District{
			Code:                uint32(item.code),
			Population:          int64(item.population),
			MeanScore:           goMean(item.mean_score),
			UnreachedPopulation: int64(item.unreached_population),
		}
	}
	return districts
}

func goOpeningPlan(plan *C.reach_OpeningPlan) OpeningPlan {
	return OpeningPlan{
		Openings:           goOpenings(plan.openings),
		BudgetLeft:         int64(plan.budget_left),
		TeamPosts:          int(plan.team_posts),
		Rest:               goPlan(&plan.rest),
		WorseOff:           goInts(plan.worse_off),
		WorseOffPopulation: int64(plan.worse_off_population),
	}
}

func goOpenings(list C.reach_OpeningList) []Opening {
	openings := make([]Opening, list.size)
	for i, item := range unsafe.Slice(list.data, list.size) {
		openings[i] = Opening{Clinic: int(item.clinic), Brought: int64(item.brought), Dependents: int64(item.dependents)}
	}
	return openings
}

func goPlan(plan *C.reach_Plan) Plan {
	return Plan{
		Posts:    goInts(plan.posts),
		Added:    goInts(plan.added),
		Unplaced: int(plan.unplaced),
		After:    goReport(&plan.after),
	}
}

func goReport(report *C.reach_Report) Report {
	return Report{
		Unreached:           goInts(report.unreached),
		UnreachedPopulation: int64(report.unreached_population),
		ReachedPopulation:   int64(report.reached_population),
		MeanScore:           goMean(report.mean_score),
		MissingWorkers:      float64(report.missing_workers),
		Shortfall:           float64(report.shortfall),
		UnreachedClinics:    goInts(report.unreached_clinics),
		UnreachedStaff:      goTotal(uint64(report.unreached_staff.high), uint64(report.unreached_staff.low)),
	}
}

// goMean gives NaN where there's no mean.
func goMean(mean C.reach_F64OrNone) float64 {
	if !mean.is_some {
		return math.NaN()
	}
	return float64(mean.value)
}

// goTotal converts the halves of a 128-bit total, so that one that's too large can't seem small.
func goTotal(high, low uint64) int64 {
	if high > 0 || low > math.MaxInt64 {
		return math.MaxInt64
	}
	return int64(low)
}

func goInts(list C.reach_IntList) []int {
	ints := make([]int, list.size)
	for i, item := range unsafe.Slice(list.data, list.size) {
		ints[i] = int(item)
	}
	return ints
}

func refusalError(refused *refusal) error {
	switch refused.kind {
	case refusedForCodes:
		return ErrCodesLength
	case refusedForRegion:
		return problemError(as[C.reach_Problem](&refused.anon0))
	case refusedForSite:
		return siteError(as[C.reach_SiteProblem](&refused.anon0))
	}
	panic(fmt.Sprintf("reach: the library has a new kind of refusal, %d", refused.kind))
}

func problemError(problem *C.reach_Problem) error {
	inTrip := func(err error) error {
		return &TripError{Index: int(*as[C.int64_t](&problem.anon0)), Err: err}
	}

	switch problem.kind {
	case C.reach_Problem_no_target:
		return ErrNoTarget
	case C.reach_Problem_too_many_people:
		return ErrTooManyPeople
	case C.reach_Problem_wrong_number_of_scores:
		return ErrScoresLength
	case C.reach_Problem_unknown_settlement:
		return inTrip(ErrUnknownSettlement)
	case C.reach_Problem_unknown_clinic:
		return inTrip(ErrUnknownClinic)
	case C.reach_Problem_repeated_trip:
		return inTrip(ErrRepeatedTrip)
	}
	panic(fmt.Sprintf("reach: the library has a new kind of problem, %d", problem.kind))
}

func siteError(problem *C.reach_SiteProblem) error {
	inSite := func(err error) error {
		return &SiteError{Index: int(*as[C.int64_t](&problem.anon0)), Err: err}
	}

	switch problem.kind {
	case C.reach_SiteProblem_unknown_clinic:
		return inSite(ErrUnknownClinic)
	case C.reach_SiteProblem_already_open:
		return inSite(ErrAlreadyOpen)
	case C.reach_SiteProblem_repeated_site:
		return inSite(ErrRepeatedSite)
	case C.reach_SiteProblem_no_team:
		return inSite(ErrNoTeam)
	case C.reach_SiteProblem_no_cost:
		return inSite(ErrNoCost)
	}
	panic(fmt.Sprintf("reach: the library has a new kind of problem with a site, %d", problem.kind))
}
