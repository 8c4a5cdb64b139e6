import test_tabs { css, wait }
import ../looking { open_map }

with test_tabs

test "a day takes 18 seconds, or a quarter of that, and stands still for a pause or the help" {
  set_time_limit(12m)
  tab = open_map("/", is_drawn: false)
  wait(18s)
  expect tab.texts(css(".almanac strong")) == ["Day 2"]
  tab.click("Fast forward")
  wait(9s)
  expect tab.texts(css(".almanac strong")) == ["Day 4"]

  tab.click("How to play")
  wait(5s)
  tab.click("Back to the ice")
  tab.press("p")
  wait(18s)
  expect tab.texts(css(".almanac strong")) == ["Day 4"]
  expect tab.attribute("Pause", "aria-pressed") == "true"
}

test "the least load holds trucks back, and without the foreman the crew's hours are kept" {
  set_time_limit(12m)
  tab = open_map("/", is_drawn: false)
  tab.click("Foreman")
  tab.type("Least load", "12")
  expect tab.is_visible("Wait for 12 crates")
  tab.click("Fast forward")
  wait(18s)
  expect tab.has_text(css(".news"), "No road was found that will bear 12 crates")
  expect tab.texts(css(".crew")) == ["Crew: 120 hours"]
}
