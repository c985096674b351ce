import ./reviews
import ./samples { benefit_names, Stretch, text_of }

test "a survey lists the mentions that a review does" (stretches: List<Stretch>) {
  (text, target) = ("It was called {text_of(stretches)}", Target(benefit_names()))
  findings = reviews.review(text, target, Map()).findings
  expect ids_in(text, target.names) == findings.map(it => it.id)
  expect decidable_ids(text, target)
    == findings.filter(it => it.repair is not none).map(it => it.id)
}
