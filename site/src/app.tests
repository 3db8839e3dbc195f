import test_tabs { css, open_tab }

test "the page shows the bear from eight sides" with test_tabs {
  tab = open_tab("/")
  expect tab.texts(css(".turnaround li"))
    == ["0°", "45°", "90°", "135°", "180°", "225°", "270°", "315°"]
}
