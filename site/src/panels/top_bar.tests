import test_tabs { css, open_tab }
import ../pages { open_phone }

with test_tabs

test "on a tablet, the top bar takes one line" {
  tab = open_tab("/")
  tab.resize(each(768, 865, 1000, 1153), 700)
  expect tab.bounding_box(css("header:has(h1)")).height < 50.0
}

// A touch screen has larger buttons than a window of the same width.
test "on a touch screen, the top buttons are whole and in one row" {
  width = each(360, 375, 390, 412, 430, 600, 768)
  boxes = open_phone(width).bounding_boxes(css("header:has(h1) button"))
  expect boxes.size == 6
  for box in boxes {
    expect box.y == boxes[0].y and box.height >= 44.0 and box.width >= 43.0
    expect box.x >= 0.0 and box.x + box.width <= F64(width)
  }
}
