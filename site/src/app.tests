import test_tabs { css, open_blank_tab, wait }

test "the slab is drawn" with test_tabs {
  tab = open_blank_tab()
  tab.add_gpu()
  tab.resize(640, 400)
  tab.visit("/")
  wait(50ms)
  expect tab.color_at(css("canvas"), 320.0, 180.0).b > 100
  expect tab.color_at(css("canvas"), 20.0, 20.0).b < 40
}
