import ./samples { benefit_names, plain_names }

test "a name can't be blank, or make a mark" {
  expect is_wording(each("Carer’s Allowance", "529 Plan", "Aide à l'enfance", "History Grant"))
  expect not is_wording(each("", " A", "A ", "A\nB", "A [quote]", "# A", "quote", "include me"))
}

test "names that contradict each other are refused" {
  names = benefit_names()
  expect names.problem() is none
  expect plain_names("Child Benefit", "child  benefit").problem() is not none
  expect plain_names("Child Benefit", "The Family Grant").problem() is not none
  expect Names { ..names, new_name: Name { full: "Support" } }.problem() is not none
  expect Names { ..names, protected_names: [each("Benefit", "child benefit", "CB")] }.problem()
    is not none
}
