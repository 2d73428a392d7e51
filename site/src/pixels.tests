// Finds a spot of the frame on the canvas, for the page tests to share. It calls nothing of the
// page's own framing, so as not to share its mistakes.
import test_tabs { BrowserTab, TestColor, css, wait }
import ./physics/geometry { Point, point }
import ./rules/level { Level }

pub const straw_red = TestColor { r: 217, g: 87, b: 79, a: 255 }
pub const mark_gold = TestColor { r: 255, g: 216, b: 115, a: 255 }

// The canvas, while it shows so many units each way from the frame's middle.
pub data Picture { tab: BrowserTab, reach: F64 }

// A level's picture while it isn't drawn back, which leaves room for the wand beyond the rim.
pub fn picture_of(tab: BrowserTab, level: Level) -> Picture {
  Picture { tab, reach: level.rim + 46.0 }
}

// The same, once the latest change has been painted.
pub fn next_picture(tab: BrowserTab, level: Level) -> Picture {
  wait(200ms)
  picture_of(tab, level)
}

// How many pixels a unit takes.
pub fn Picture.scale(self) -> F64 { @tab.bounding_box(css("canvas")).width / (2.0 * @reach) }

fn Picture.pixel_at(self, spot: Point) -> Point { (spot + @reach) * @scale() }

pub fn Picture.point_at(self, spot: Point) {
  pixel = @pixel_at(spot)
  @tab.point_at(css("canvas"), pixel.x, pixel.y)
}

pub fn Picture.color_at(self, spot: Point) -> TestColor {
  pixel = @pixel_at(spot)
  @tab.color_at(css("canvas"), pixel.x, pixel.y)
}

// Only the doll's room is lit with a warm light, and the others are cool.
pub fn Picture.is_lit(self, spot: Point) -> Bool {
  color = @color_at(spot)
  expect color.r > color.b + 10 or color.r <= color.b
  color.r > color.b
}

// A thorn is this color, and so is a path that warns of one.
pub fn Picture.is_red(self, spot: Point) -> Bool {
  color = @color_at(spot)
  color.r > 240 and color.g < 120
}

// A thorn's paint is thickest just above its own spot.
pub fn Picture.has_thorn_at(self, spot: Point) -> Bool { @is_red(spot + point(0.0, -4.0)) }

// The long daydream's picture, with the wand at notch 18. The film reaches 503 units to the right.
// A bubble of 1 puff starts at 550.5, so the wand stands at 592.4.
pub fn drawn_back(tab: BrowserTab) -> Picture { Picture { tab, reach: 638.4 } }
