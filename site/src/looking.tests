// Helpers for the page tests that look at what it shows.
import test_tabs { BrowserTab, css }
import ./drawing/sheet { Sheet }
import ./vector { Vector, xy }

// One of a tab's canvases, and how the ground is fitted onto it.
pub data Drawing { tab: BrowserTab, canvas: Text, sheet: Sheet }

pub fn field_of(tab: BrowserTab) -> Drawing {
  Drawing { tab, canvas: css("#field"), sheet: Sheet(size_of(tab, css("#field"))) }
}

// The recount's drawing.
pub fn exhibit_of(tab: BrowserTab) -> Drawing {
  Drawing { tab, canvas: css("#exhibit"), sheet: Sheet.close_up(size_of(tab, css("#exhibit"))) }
}

fn size_of(tab: BrowserTab, canvas: Str) -> Vector {
  box = tab.bounding_box(canvas)
  xy(box.width, box.height)
}

// How much white there is at a point of the sheet, from 0 to 255. Bare paper has about 20.
pub fn Drawing.whiteness(self, point: Vector) -> Int {
  pixel = @sheet.origin + point * @sheet.scale
  color = @tab.color_at(@canvas, pixel.x, pixel.y)
  color.r * color.a / 255
}

// The same, for a point that's measured from the top of the rock, at the rock's scale.
pub fn Drawing.whiteness_by_rock(self, point: Vector) -> Int {
  @whiteness(@sheet.rock() + point * @sheet.rock_scale())
}

// Whether the open dialog shows all of the target, from its top to its bottom.
pub fn is_in_view(tab: BrowserTab, target: Str) -> Bool {
  (frame, box) = (tab.bounding_box(css("dialog")), tab.bounding_box(target))
  0.0 <= frame.y <= box.y and box.y + box.height <= frame.y + frame.height
}
