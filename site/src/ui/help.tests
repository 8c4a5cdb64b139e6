import test_tabs { css, open_tab }

test "the help says that trucks are weighed together" with test_tabs {
  tab = open_tab("/")
  tab.click("How to play")
  expect tab.has_text(css(".help"), "ice has to bear all the trucks that are on it at once")
}
