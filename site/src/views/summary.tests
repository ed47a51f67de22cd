import test_tabs { css }
import ../helpers { open_example }

with test_tabs

test "the headline and the figures cover the whole year" {
  // Office loses 2 + 7 + 6.5 + 7.5 GB, and then 9 GB in each of seven months, which is 86 GB.
  // Global loses 3 GB a month from March to September, which is 21 GB.
  tab = open_example()
  expect tab.texts(css("h1"))
    == ["Moss & Park paid $228.00 in overage while 107 GB expired unused."]
  expect tab.texts(css(".figures dd")) == ["386 GB", "267 GB", "107 GB", "15 GB", "$228.00"]
}
