import test_tabs { css, open_tab }
import ./reading { ages_at, ranges, years_under }

with test_tabs

test "the first screen has three ranges, on a curve that is labeled as practice" {
  tab = open_tab("/")
  expect tab.is_visible("3 separate ranges")
  expect ranges(tab) == ["533–505 BC", "454–428 BC", "373–340 BC"]
  expect tab.texts(css(".ranges small")) == ["29 years", "27 years", "34 years"]
  expect tab.texts(css(".ranges .share")) == ["26.8%", "29.6%", "39.1%"]
  expect tab.is_visible("90 years in all, with 95.5% of the probability.")
  expect tab.has_text(css(".curve-name"), "Not for dating real finds")
}

test "the chart draws the same years and ages that the words give" {
  tab = open_tab("/")
  expect years_under(tab, ".hills .chosen") == [(533, 505), (454, 428), (373, 340)]
  expect years_under(tab, ".hills .column") == [(533, 505), (454, 428), (373, 340)]
  expect years_under(tab, ".shadow") == [(373, 340), (454, 428), (533, 505)]
  expect tab.texts(css(".column b")) == ["26.8%", "29.6%", "39.1%"]
  expect ages_at(tab, ".beam") == [2290, 2290]
  expect ages_at(tab, ".age-axis span").map(age => "{age}") == tab.texts(css(".age-axis span"))
}
