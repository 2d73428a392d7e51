import test_tabs { css, open_tab, wait }

with test_tabs

test "the doll and the thorn are drawn where the level puts them" {
  tab = open_tab("/")
  wait(100ms)

  // The first level's picture is 632 units wide.
  scale = tab.bounding_box(css("canvas")).width / 632.0
  thorn = tab.color_at(css("canvas"), (316.0 + 42.0) * scale, (316.0 - 4.0) * scale)
  expect (thorn.r, thorn.g, thorn.b) == (255, 93, 108)
  apron = tab.color_at(css("canvas"), (316.0 - 14.0) * scale, (316.0 + 17.0) * scale)
  expect (apron.r, apron.g, apron.b) == (255, 247, 234)
}
