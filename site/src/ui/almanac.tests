import test_tabs { BrowserTab, css, open_tab }

fn numbers_in(tab: BrowserTab, selector: Str, attribute: Str) -> List<Int> {
  text = tab.attribute(css(selector), attribute) else panic("it has that attribute")
  text.split(' ').list().map(word => word.to_int() else panic("it's a whole number"))
}

test "each day's bar lies wholly inside the forecast's chart" with test_tabs {
  tab = open_tab("/?winter=37")
  [_, top, _, height] = numbers_in(tab, ".almanac > svg", "viewBox")[..] else panic("it's a box")
  var edges = List<Int>()
  for day in 1..=40 {
    bar = ".almanac > svg rect:nth-of-type({day})"
    y = numbers_in(tab, bar, "y")[0]
    edges.extend([y, y + numbers_in(tab, bar, "height")[0]])
  }

  expect edges.min() == -26
  expect edges.all(y => top <= y <= top + height)
}

test "in each of the 65,536 winters, every day's low and high fit in the chart" {
  set_time_limit(5m)
  first = each(0..64) * 1024
  for seed in first..first + 1024 {
    expect forecasts(Weather(seed)).all(day => chart_top <= -day.high <= -day.low <= chart_bottom)
  }
}

test "the panel counts down to the thaw, and then says when the water is open" with test_tabs {
  (day, season) = each(
    (27, "1 day until the thaw"),
    (28, "The thaw has come"),
    (37, "The thaw has come"),
    (38, "Open water"),
  )
  expect open_tab("/?winter=1&day={day}").texts(css(".season")) == [season]
}
