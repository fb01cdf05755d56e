import ./samples

test "a refusal says why, and what would work" {
  job = samples.job(21, tolerance: 0.5)
  expect refusal(Refusal { job, narrower: 200, wider: 225 })
    == "scarf by Ana can't be 21 cm wide: the bands make nothing within 0.5 cm of that. "
      + "The nearest workable widths are 20 cm (200 threads) and 22.5 cm (225 threads)."
  expect refusal(Refusal { job, narrower: none, wider: 225 })
    .ends_with("don't shrink that far. The nearest workable width is 22.5 cm (225 threads).")
  expect refusal(Refusal { job, narrower: none, wider: none })
    .ends_with("the design is wider than the 50 cm loom. No width is workable.")
  expect reason(Refusal { job, narrower: 200, wider: none })
    == "the bands don't stretch that far on the 50 cm loom"
  expect reason(Refusal { job: samples.job(60), narrower: 500, wider: none })
    == "that's wider than the 50 cm loom"
}

test "a reason names the weaver's round, unless it's that the piece is wider than her loom" {
  job = samples.job(21, tolerance: 0.5, round: 4)
  too_wide = samples.job(60, round: 4)
  expect reason(Refusal { job, narrower: 200, wider: 224 })
    == "the bands make nothing within 0.5 cm of that in rounds of 4 threads"
  expect reason(Refusal { job, narrower: none, wider: 224 })
    == "the bands don't shrink that far in rounds of 4 threads"
  expect reason(Refusal { job, narrower: 200, wider: none })
    == "the bands don't stretch that far on the 50 cm loom in rounds of 4 threads"
  expect reason(Refusal { job: too_wide, narrower: 500, wider: none })
    == "that's wider than the 50 cm loom"
  expect reason(Refusal { job: each(job, too_wide), narrower: none, wider: none })
    == "the bands make nothing on the 50 cm loom in rounds of 4 threads"
}
