import ./samples { benefit_names, plain_names }

test "a name can't be blank, or make a mark" {
  expect is_name_text(each("Carer’s Allowance", "529 Plan", "Aide à l'enfance", "History Grant"))
  expect not is_name_text(each("", " A", "A ", "A\nB", "A [quote]", "# A", "quote", "include me"))
}

test "names that contradict each other are refused" {
  names = benefit_names()
  expect names.problem() is none
  expect plain_names("Child Benefit", "child  benefit").problem() is not none
  expect plain_names("Child Benefit", "The Family Grant").problem() is not none
  expect Names { ..names, new_name: Name { full: "Support" } }.problem() is not none
  expect Names { ..names, protected_names: [each("Benefit", "child benefit", "CB")] }.problem()
    is not none
}

test "a name's number comes from the end of its full form, unless the editors give it" {
  expect Name {
    full: each("Tax Credits", "TAX CREDITS", "Aid for Kids"),
    abbreviation: "TC",
  }.is_plural()

  singular = each("Child Benefit", "Fair Access", "FAIR ACCESS", "Work Bonus", "Pension PLUS")
  expect not Name { full: singular, abbreviation: "EYS" }.is_plural()
  expect not Name { full: "Aid for Kids", plural: false }.is_plural()
  expect Name { full: "Looked-after Children", plural: true }.is_plural()
}
