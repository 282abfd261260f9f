import /tally { Tally }
import ./model
import ./samples { Sample, clinic, random_sample, trip }

test "a clinic brings those who are near it and can't yet reach another" {
  sample = Sample {
    populations: [1, 20, 300, 4000],
    clinics: [clinic(0, 1), clinic(0, 0), clinic(0, 0)],
    trips: [
      trip(0, 0, 60),
      trip(0, 1, 5),
      trip(1, 0, 61),
      trip(1, 1, 60),
      trip(2, 1, 5),
      trip(2, 2, 5),
      trip(3, 1, 61),
      trip(3, 2, 5),
    ],
  }

  var counts = Tally(sample.region())
  expect counts.brings == [0, 320, 4300]
  counts.open(1)
  expect counts.brings == [0, 0, 4000]
  counts.open(2)
  expect counts.brings == [0, 0, 0]
}

test "the counts are those of the model, as clinics open one by one" {
  var sample = random_sample(u64(each(0..200)))
  for at, edit listed in sample.clinics {
    if at > 0 { listed = clinic(0, 0) }
  }

  var counts = Tally(sample.region())
  for opened in reverse 0..sample.clinics.size {
    expect counts.brings == List.filled_by(sample.clinics.size, at => model.brings(sample, at))
    counts.open(u32(opened))
    sample.clinics[opened].staff += 1
  }
}
