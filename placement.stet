// Places new posts one at a time, each where it most reduces the shortfall.

import ./access { Catchment, Score }
import ./greedy { each_is_best, is_best, no_post_helps, own_reduction, reduction, scores_after }
import ./region { Region }
import ./shortage { relief }

// A clinic that may get a post. `gain` is by how much one would have reduced the shortfall when
// that was last worked out.
type Candidate { gain: i128, clinic: Size }

fn comes_first(a: Candidate, b: Candidate) -> Bool {
  a.gain > b.gain or (a.gain == b.gain and a.clinic < b.clinic)
}

// True if the queue can't overlook a clinic where a post would now gain this much.
spec fn is_queued(queue: [Candidate], clinic: Int, gain: Int) -> Bool {
  gain <= 0 or any candidate in queue { candidate.clinic == clinic and candidate.gain >= gain }
}

// Returns how much one more worker at this catchment's clinic would reduce the shortfall.
fn gain_of(region: Region, catchment: Catchment, scores: [Score]) -> i128 {
  require scores.size == region.populations.size
  claim result >= 0 and result == reduction(region, scores, catchment.shares)

  // A catchment's settlements may be anywhere in the lists, so most of the time goes on loading
  // them.
  for share in catchment.shares {
    scores.prefetch(share.settlement)
    region.populations.prefetch(share.settlement)
  }

  var gain: i128 = 0
  for at, share in catchment.shares {
    invariant gain == catchment.shares[..at].sum(
      done => own_reduction(region, scores, done.settlement, done.lift)
    )

    people = region.populations[share.settlement]
    gain += relief(people, scores[share.settlement], share.lift, region.target)
  }

  proof greedy.reduction_is_local(region, scores, catchment.shares)
  gain
}

// Returns the clinic of each post that was placed, in order, and raises the scores to match.
pub fn place(
  region: Region,
  catchments: [Catchment],
  offered: u32,
  edit scores: [Score],
) -> List<Int> {
  require catchments.size == region.clinics.size, scores.size == region.populations.size
  claim result.size <= offered
  claim every at, clinic in region.clinics { result.count_of(at) <= clinic.room }
  claim each_is_best(region, catchments, old scores, result)
  claim result.size == offered or no_post_helps(region, catchments, old scores, result)
  claim scores == scores_after(catchments, old scores, result)
  claim every at, score in scores { score >= (old scores)[at] }

  var room_left = region.clinics.map(clinic => clinic.room)
  var queue = Heap<Candidate>()
  for clinic, catchment in catchments {
    invariant every done in 0..clinic {
      if room_left[done] > 0 {
        is_queued(queue.items(), done, reduction(region, scores, catchments[done].shares))
      }
    }

    if room_left[clinic] > 0 {
      queue.push(Candidate { gain: gain_of(region, catchment, scores), clinic }, comes_first)
    }
  }

  // A post can only lower what the next one would gain, at any clinic. So the gains in the queue
  // are upper bounds, and if the first is still right, no other clinic needs to be looked at.
  var posts = List<Int>()
  while posts.size < offered {
    invariant every at, clinic in region.clinics {
      room_left[at] == clinic.room - posts.count_of(at)
    }

    invariant is_heap(queue.items(), comes_first)
    invariant scores == scores_after(catchments, old scores, posts)
    invariant every at, score in scores { score >= (old scores)[at] }
    invariant each_is_best(region, catchments, old scores, posts)
    invariant every at, catchment in catchments {
      if room_left[at] > 0 {
        is_queued(queue.items(), at, reduction(region, scores, catchment.shares))
      }
    }

    first = queue.pop(comes_first) else break
    clinic = first.clinic
    gain = gain_of(region, catchments[clinic], scores)
    if gain == 0 { continue }

    if gain == first.gain {
      prove is_best(region, catchments, old scores, posts, clinic)
      spec before = scores
      catchments[clinic].add_workers(1, edit scores)
      prove scores == greedy.raised(before, catchments[clinic].shares)
      prove every other in catchments {
        reduction(region, scores, other.shares) <= reduction(region, before, other.shares)
      } by {
        greedy.returns_diminish(region, before, catchments[clinic].shares, other.shares)
      }

      room_left[clinic] -= 1
      posts.push(clinic)
    }

    if room_left[clinic] > 0 { queue.push(Candidate { gain, clinic }, comes_first) }
  }

  posts
}
