import ./sample_fundings { pays }

test "contributions have to add up to the stipend, to the cent" {
  funding = Funding.of(100, [pays(2, 40.01), pays(1, 59.99)])
  expect funding.contributions() == [pays(1, 59.99), pays(2, 40.01)]
  expect Funding.of(100, [pays(1, 59.99), pays(2, 40)]) fails :wrong_total
  expect Funding.of(100, [pays(1, 60.01), pays(2, 40)]) fails :wrong_total
  expect Funding.of(100, []) fails :wrong_total
  expect Funding.of(0, []).contributions().is_empty()
}

test "a funder appears once, and pays something" {
  expect Funding.of(100, [pays(1, 50), pays(1, 50)]) fails :repeated_funder(_)
  expect Funding.of(100, [pays(1, 100), pays(2, 0)]) fails :empty_contribution(_)
}
