package reach

import (
	"errors"
	"fmt"
)

// These say why a call was refused. Test for them with errors.Is.
var (
	ErrNoTarget      = errors.New("reach: the target must be at least 1")
	ErrTooManyPeople = fmt.Errorf("reach: there are more than %d people", maxPopulation)
	ErrScoresLength  = errors.New("reach: scores must have one item for each settlement")
	ErrCodesLength   = errors.New("reach: district codes must have one item for each settlement, or none")

	// These come inside a TripError.
	ErrUnknownSettlement = errors.New("its settlement isn't in the region")
	ErrUnknownClinic     = errors.New("its clinic isn't in the region")
	ErrRepeatedTrip      = errors.New("another trip joins the same settlement and clinic")

	// These come inside a SiteError, and so may ErrUnknownClinic.
	ErrAlreadyOpen  = errors.New("its clinic is already open")
	ErrRepeatedSite = errors.New("another site names the same clinic")
	ErrNoTeam       = errors.New("its team must be at least 1")
	ErrNoCost       = errors.New("its cost must be at least 1")
)

// ErrStopped means that the scores overlap the region, the sites or the district codes, or that the
// library was refused memory or met a bug of its own. If it's Go that runs out of memory, the program
// ends instead.
var ErrStopped = errors.New("reach: the call was stopped")

// TripError says which row of the travel-time table was refused.
type TripError struct {
	Index int // An index into Region.Trips.
	Err   error
}

func (e *TripError) Error() string { return fmt.Sprintf("reach: trip %d: %v", e.Index, e.Err) }
func (e *TripError) Unwrap() error { return e.Err }

// SiteError says which site was refused.
type SiteError struct {
	Index int // An index into Offer.Sites.
	Err   error
}

func (e *SiteError) Error() string { return fmt.Sprintf("reach: site %d: %v", e.Index, e.Err) }
func (e *SiteError) Unwrap() error { return e.Err }
