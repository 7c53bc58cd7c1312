// Turns the timeline's pixels into minutes and back, for the tests that measure or point at it.
import test_tabs { BoundingBox, BrowserTab, css }
import ../rules/sample { friday_night }

// The ruler's box, and the minutes that it should stand for.
pub data Axis { box: BoundingBox, length: Int }

pub fn axis_of(tab: BrowserTab, length: Int = friday_night.length) -> Axis {
  Axis { box: tab.bounding_box(css("#ruler")), length }
}

// The minutes at which a box starts and ends, to the nearest tenth.
pub fn Axis.minutes(self, box: BoundingBox) -> (F64, F64) {
  (@minute_at(box.x), @minute_at(right_of(box)))
}

fn Axis.minute_at(self, x: F64) -> F64 { ((x - @box.x) / @pixels(1.0) * 10.0).round() / 10.0 }

pub fn Axis.pixels(self, minutes: F64) -> F64 { minutes * @box.width / F64(@length) }

pub fn right_of(box: BoundingBox) -> F64 { box.x + box.width }
