import ./reviews
import ./samples { benefit_names, Stretch, text_of }

test "a survey lists the mentions that a review does" (stretches: List<Stretch>) {
  (text, target) = ("It was called {text_of(stretches)}", Target(benefit_names()))
  findings = reviews.review(text, target, Map()).findings
  expect ids_in(text, target.names) == findings.map(it => it.id)
  expect decidable_ids(text, target)
    == findings.filter(it => it.repair is not none).map(it => it.id)
}

test "a saved id counts the start of a web address as one token" {
  text = each("See https://example.org/a?b=1 for CB", "See www.example.org for CB")
  expect ids_in(text, benefit_names())[0].ends_with("-3")
}
