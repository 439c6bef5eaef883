import test_tabs { css, open_tab }

with test_tabs

test "the page opens on the supper, with its first chord lit" {
  tab = open_tab("/")
  expect tab.texts(css(".clock")) == ["6:30 pm"]
  for floor in [1, 3, 5, 8] {
    expect tab.count(css(".room.lit[data-floor='{floor}']")) == 1
  }

  tab.type("Time", "359")
  expect tab.texts(css(".census")) == ["12 asleep"] and tab.count(css(".room.lit")) == 0
}
