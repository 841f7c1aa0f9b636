import test_tabs { css, open_tab, wait }

test "the globe is lit from the left" with test_tabs {
  tab = open_tab("/")
  wait(100ms)
  stage = tab.bounding_box(css(".stage"))
  (x, y) = (stage.width / 2.0, stage.height / 2.0)
  expect tab.color_at(css("#backdrop"), x - 100.0, y - 50.0).r > 150
  expect tab.color_at(css("#backdrop"), x + 170.0, y).r < 60
}
