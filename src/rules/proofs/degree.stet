// Terms for the proofs in degree.stet.
part of degree

spec fn takes_only_what_counts(
  wanted: Requirement,
  position: Int,
  requirement_of: Map<CompletionId, Int>,
  student: Transcript,
  on: Day,
) -> Bool {
  every taken in student.completions {
    if requirement_of.get(taken.id) == some(position) {
      requirement.may_count(taken, wanted, student.exceptions, on)
    }
  }
}

spec fn units_of(fits: [Fit], need: Amount) -> Int {
  if need is :courses(_) { fits.size } else { fits.sum(fit => fit.credits.units) }
}
