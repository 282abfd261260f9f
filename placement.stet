// Places new posts one at a time, each where it most reduces the shortfall.

import ./access { Catchment }
import ./region { Region }
import ./shortage { shortfall }

// A clinic that may get a post. `gain` is by how much one would have reduced the shortfall when
// that was last worked out.
type Candidate { gain: i128, clinic: Size }

fn comes_first(a: Candidate, b: Candidate) -> Bool {
  a.gain > b.gain or (a.gain == b.gain and a.clinic < b.clinic)
}

// Returns how much one more worker at this catchment's clinic would reduce the shortfall.
fn gain_of(region: Region, catchment: Catchment, scores: [i128]) -> i128 {
  var gain: i128 = 0
  for share in catchment.shares {
    people = region.populations[share.settlement]
    score = scores[share.settlement]
    now = shortfall(people, score, region.target)
    gain += now - shortfall(people, score + share.lift, region.target)
  }

  gain
}

// Returns the clinic of each post that was placed, in order, and raises the scores to match.
pub fn place(
  region: Region,
  catchments: [Catchment],
  offered: u32,
  edit scores: [i128],
) -> List<Int> {
  var room_left = region.clinics.map(clinic => clinic.room)
  var queue = Heap<Candidate>()
  for clinic, catchment in catchments {
    if room_left[clinic] > 0 {
      queue.push(Candidate { gain: gain_of(region, catchment, scores), clinic }, comes_first)
    }
  }

  // A post can only lower what the next one would gain, at any clinic. So the gains in the queue
  // are upper bounds, and if the first is still right, no other clinic needs to be looked at.
  var posts = List<Int>()
  while posts.size < offered {
    first = queue.pop(comes_first) else break
    clinic = first.clinic
    gain = gain_of(region, catchments[clinic], scores)
    if gain == 0 { continue }

    if gain == first.gain {
      catchments[clinic].add_workers(1, edit scores)
      room_left[clinic] -= 1
      posts.push(clinic)
    }

    if room_left[clinic] > 0 { queue.push(Candidate { gain, clinic }, comes_first) }
  }

  posts
}
