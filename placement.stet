// Places new posts one at a time, each where it most reduces the shortfall.

import ./access { Catchment, Score, are_catchments_of }
import ./greedy {
  each_gains_enough, each_is_best, is_best, no_post_gains_enough, own_reduction, reduction,
}
import ./proofs/bounds { most_credit }
import ./region { Region, is_valid }
import ./sharing { are_scores, people_in }
import ./shortage { most_shortfall, relief, shortfall_from_thousandths }

// A clinic that may get a post. `gain` is by how much one would have reduced the shortfall when
// that was last worked out.
type Candidate { gain: i128, clinic: Size }

fn comes_first(a: Candidate, b: Candidate) -> Bool {
  a.gain > b.gain or (a.gain == b.gain and a.clinic < b.clinic)
}

// True if the queue can't overlook a clinic where a post would now gain this much, unless that's
// less than `enough`.
spec fn is_queued(queue: [Candidate], clinic: Int, gain: Int, enough: Int) -> Bool {
  gain < enough or any candidate in queue { candidate.clinic == clinic and candidate.gain >= gain }
}

spec fn entries(queue: [Candidate], clinic: Int) -> Int {
  queue.count(candidate => candidate.clinic == clinic)
}

spec fn queued_gains(queue: [Candidate]) -> Int { queue.sum(candidate => candidate.gain + 1) }

// Returns how much one more worker at a clinic would reduce the shortfall. `scores` are those that
// `posts` give.
fn gain_of(
  region: Region,
  catchments: [Catchment],
  clinic: Size,
  scores: [Score],
  posts: ProofOnly<List<Int>>,
) -> i128 {
  require scores.size == region.populations.size
  proved require is_valid(region) and clinic < catchments.size
  proved require are_catchments_of(region, catchments) and are_scores(region, posts, scores)
  claim never panics
  claim result >= 0 and result == reduction(region, posts, clinic)

  catchment = catchments[clinic]

  // A catchment's settlements may be anywhere in the lists, so most of the time goes on loading
  // them.
  for share in catchment.shares {
    scores.prefetch(share.settlement)
    region.populations.prefetch(share.settlement)
  }

  proof bounds.listed_people_fit(region, catchment.shares, share => Int(share.settlement))
  var gain: i128 = 0
  for at, share in catchment.shares {
    invariant gain
      == catchment.shares[..at].sum(done => own_reduction(region, posts, clinic, done.settlement))
    invariant 0
      <= gain
      <= most_shortfall * catchment.shares[..at].sum(done => people_in(region, done.settlement))

    people = region.populations[share.settlement]
    gain += relief(people, scores[share.settlement], share.lift, region.target)
  }

  proof greedy.reduction_is_local(region, posts, clinic, catchment.shares)
  gain
}

// Returns the clinic of each post that was placed, in order, and raises the scores to match.
pub fn place(
  region: Region,
  catchments: [Catchment],
  offered: u32,
  least_gain: u32,
  edit scores: [Score],
) -> List<Int> {
  require catchments.size == region.clinics.size, scores.size == region.populations.size
  proved require is_valid(region)
  proved require are_catchments_of(region, catchments) and are_scores(region, [], scores)
  claim terminates
  claim never panics
  claim every clinic in result { 0 <= clinic < catchments.size }
  claim result.size <= offered
  claim every at, clinic in region.clinics { result.count_of(at) <= clinic.room }
  claim each_is_best(region, result)
  claim each_gains_enough(region, result, least_gain)
  claim result.size == offered or no_post_gains_enough(region, result, least_gain)
  claim are_scores(region, result, scores)
  claim every at, score in scores { score >= (old scores)[at] }

  // A post has to gain something, even if the least gain is 0.
  enough = max(1, shortfall_from_thousandths(least_gain, region.target))

  var posts = List<Int>()
  var room_left = region.clinics.map(clinic => clinic.room)
  var queue = Heap<Candidate>()
  for clinic in 0..catchments.size {
    invariant every at, room in room_left {
      entries(queue.items(), at) <= if at < clinic { min(1, room) } else { 0 }
    }

    invariant every done in 0..clinic {
      if room_left[done] > 0 {
        is_queued(queue.items(), done, reduction(region, posts, done), enough)
      }
    }

    if room_left[clinic] > 0 {
      gain = gain_of(region, catchments, clinic, scores, proof_only(posts))
      queue.push(Candidate { gain, clinic }, comes_first)
    }
  }

  // A post can only lower what the next one would gain, at any clinic. So the gains in the queue
  // are upper bounds, and if the first is still right, no other clinic needs to be looked at.
  while posts.size < offered {
    // Each pass places a post, drops a clinic, or lowers the gain that's queued for one.
    decreases (offered - posts.size, queued_gains(queue.items()))

    // Left to find this by itself, the prover sometimes misses it.
    invariant every candidate in queue.items() {
      candidate.gain >= 0 and candidate.clinic < catchments.size
    }

    invariant every at, clinic in region.clinics {
      room_left[at] == clinic.room - posts.count_of(at)
    }

    invariant every at, room in room_left { entries(queue.items(), at) <= min(1, room) }
    invariant is_heap(queue.items(), comes_first)

    // The posts so far follow the rules, and the queue overlooks no clinic that could be next.
    invariant are_scores(region, posts, scores)
    invariant every at, score in scores { score >= (old scores)[at] }
    invariant each_is_best(region, posts) and each_gains_enough(region, posts, least_gain)
    invariant every at in 0..catchments.size {
      if room_left[at] > 0 {
        is_queued(queue.items(), at, reduction(region, posts, at), enough)
      }
    }

    first = queue.pop(comes_first) else break
    clinic = first.clinic
    gain = gain_of(region, catchments, clinic, scores, proof_only(posts))
    if gain < enough { continue }

    // This is why the loop ends.
    prove gain <= first.gain

    if gain == first.gain {
      // No other clinic can beat its own upper bound, which is no higher than this.
      prove is_best(region, posts, clinic)

      prove every share in catchments[clinic].shares {
        scores[share.settlement] + share.lift <= most_credit
      } by {
        sharing.one_more_post(region, posts, clinic, share.settlement)
        bounds.score_fits(region, posts + [clinic], share.settlement)
      }

      catchments[clinic].add_workers(1, edit scores)
      prove every at, score in scores { score == sharing.score(region, posts + [clinic], at) }

      prove every other in 0..catchments.size {
        reduction(region, posts + [clinic], other) <= reduction(region, posts, other)
      } by {
        greedy.returns_diminish(region, posts, clinic, other)
      }

      room_left[clinic] -= 1
      posts.push(clinic)
    }

    if room_left[clinic] > 0 { queue.push(Candidate { gain, clinic }, comes_first) }
  }

  posts
}
