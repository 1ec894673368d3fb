import test_tabs { css, open_tab, wait }

test "the strip is folded, and then has notches" with test_tabs {
  tab = open_tab("/")
  expect tab.count(css(".notch")) == 0
  wait(8s)
  expect tab.count(css(".notch")) >= 2
}
