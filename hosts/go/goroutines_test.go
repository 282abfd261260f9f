package reach

import (
	"reflect"
	"sync"
	"testing"
)

// checkTogether gives each of count goroutines its own number of posts. Each repeats its call while the
// others run, and has to get the answer that it gets alone.
func checkTogether[Answer any](t *testing.T, count uint32, call func(posts uint32) (Answer, error)) {
	var group sync.WaitGroup
	for posts := range count {
		want, _ := call(posts)
		group.Add(1)
		go func() {
			defer group.Done()
			for range 500 {
				if got, err := call(posts); err != nil || !reflect.DeepEqual(got, want) {
					t.Errorf("got %+v, %v, want %+v", got, err, want)
					return
				}
			}
		}()
	}
	group.Wait()
}

func TestGoroutinesShareARegion(t *testing.T) {
	region := sample()
	checkTogether(t, 16, func(posts uint32) (Plan, error) {
		return PlacePosts(region, posts, make([]float64, 4))
	})
	if !reflect.DeepEqual(region, sample()) {
		t.Errorf("the region changed to %+v", region)
	}
}

func TestGoroutinesShareARegionAndItsSites(t *testing.T) {
	region, offer := overlappingSites()
	checkTogether(t, 12, func(posts uint32) (OpeningPlan, error) {
		return OpenClinics(region, Offer{Sites: offer.Sites, Budget: offer.Budget, Posts: posts}, make([]float64, 4))
	})
	if givenRegion, givenOffer := overlappingSites(); !reflect.DeepEqual(region, givenRegion) || !reflect.DeepEqual(offer, givenOffer) {
		t.Errorf("the region and the offer changed to %+v and %+v", region, offer)
	}
}

func TestGoroutinesShareTheCodes(t *testing.T) {
	region, codes := threeTowns(), []uint32{12, 7, 12}
	checkTogether(t, 8, func(posts uint32) ([]District, error) {
		_, districts, err := PlacePostsByDistrict(region, codes, posts, 0, make([]float64, 3))
		return districts, err
	})
	if !reflect.DeepEqual(codes, []uint32{12, 7, 12}) {
		t.Errorf("the codes changed to %v", codes)
	}
}
