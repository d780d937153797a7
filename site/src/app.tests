import test_tabs { css, open_tab }

test "a pale thread joins the two top twigs, against a dark sky" with test_tabs {
  tab = open_tab("/")
  expect tab.color_at(css("#window"), 405.0, 99.6).r > 150
  expect tab.color_at(css("#window"), 405.0, 90.0).r < 50
}
