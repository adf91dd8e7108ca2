import ./samples { sample_job }

test "a saved job comes back from its form as it was" (text: Text) {
  job = Job { ..sample_job(), details: Details.of(text) else return }
  expect JobForm.of(job).job() == job
}
