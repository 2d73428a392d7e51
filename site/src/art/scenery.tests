import test_tabs { TestColor }
import ../pixels { next_picture }
import ../playing { open_game }
import ../rules/samples { cupboard }

with test_tabs

test "the doll and the thorn are drawn where the level puts them" {
  tab = open_game()
  picture = next_picture(tab, cupboard)
  expect picture.color_at(point(42.0, -4.0)) == TestColor { r: 255, g: 93, b: 108, a: 255 }
  expect picture.color_at(point(-14.0, 17.0)) == TestColor { r: 255, g: 247, b: 234, a: 255 }
}
