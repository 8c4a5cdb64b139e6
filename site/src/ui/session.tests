import test_tabs { BrowserTab, css, open_tab }
import ../looking { crew_has }

with test_tabs

// The day and the villages' names, which differ from one winter to the next.
fn shows(tab: BrowserTab, winter: u16, day: Day) -> Bool {
  tab.texts(css(".almanac strong")) == ["Day {day}"]
    and tab.texts(css(".signpost .name")) == Game(winter).sites[1..].map(site => copy site.name)
}

test "a part of the address that's no good counts as 1, and the other part still holds" {
  for address in ["/?winter=abc&day=41", "/?winter=65536&day=0"] {
    first = open_tab(address)
    expect shows(first, 1, 1) and crew_has(first, 88)
  }

  second = open_tab("/?winter=2&day=99")
  expect shows(second, 2, 1) and crew_has(second, 90)

  later = open_tab("/?winter=-1&day=20")
  expect shows(later, 1, 20) and later.texts(css(".delivered dd")) == ["293"]
}
