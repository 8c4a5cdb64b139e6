import test_tabs { css, open_tab }

test "the help says that trucks are weighed together" with test_tabs {
  tab = open_tab("/")
  tab.click("How to play")
  expect tab.has_text(css(".help"), "ice has to bear all the trucks that are on it at once")
}

test "the help gives the rules of the stores, and a key to the gauges in a sign's order"
    with test_tabs {
  tab = open_tab("/")
  tab.click("How to play")
  for rule in [
    "a crate of flour",
    "two at −30 °C or colder",
    "is a hard night",
    "within three midnights",
  ] {
    expect tab.has_text(css(".help"), rule)
  }

  expect tab.texts(css(".help .key > span")) == ["Fuel", "Flour", "Lumber"]
  for k, good in ["fuel", "flour", "lumber"] {
    expect tab.count(css(".help .key > :nth-child({k + 1}) .good-{good}")) == 1
    expect tab.count(css(".signpost > :nth-child({k + 2}) .good-{good}")) == 7
  }
}

test "the help opens at its title in a window 600 pixels high" with test_tabs {
  set_time_limit(2m)
  tab = open_tab("/")
  tab.resize(each(960, 390), 600)
  if each(true, false) { tab.click("How to play") } else { tab.press_in("Pause", "?") }

  (help, title) = (tab.bounding_box(css(".help")), tab.bounding_box(css(".help > h2")))
  expect 0.0 <= help.y <= title.y and title.y + title.height < 150.0
}

test "the help gives the button and the key that undo a road" with test_tabs {
  tab = open_tab("/")
  tab.click("How to play")
  expect tab.has_text(css(".help ul"), "Undo road, the toolbar's curved arrow or the U key")
  expect tab.has_text(css(".help ul"), "48 of the winter's hours")
  expect tab.has_text(css(".help dl"), "Undo road") and tab.texts(css(".help kbd")).has("U")
}
