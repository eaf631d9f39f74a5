import test_tabs { BrowserTab, css, wait }
import ./playing { open_game }
import ./vector { Vector }

with test_tabs

// How much white there is at a point of the drawing, from 0 to 255. Bare paper has about 20.
fn whiteness(tab: BrowserTab, point: Vector) -> Int {
  box = tab.bounding_box(css("#field"))
  sheet = Sheet(xy(box.width, box.height))
  pixel = sheet.origin + point * sheet.scale
  color = tab.color_at(css("#field"), pixel.x, pixel.y)
  color.r * color.a / 255
}

test "the page fits a phone, either way up, and a tap on the field bleats" {
  (width, height) = each((360, 700), (844, 390))
  tab = open_game()
  tab.resize(width, height, pixel_ratio: 2.0)
  wait(1s)
  expect not tab.overflows_horizontally(css("html"))
  button = tab.bounding_box("Bleat")
  expect button.y + button.height <= F64(height) + 0.5

  // The collie is on the rock, which is above the flock on an upright phone.
  expect whiteness(tab, if width < height { xy(0.0, -580.0) } else { xy(700.0, -35.0) }) == 255
  tab.tap(css("#field"))
  expect playing.breaths_left(tab) == "2 breaths"
}
