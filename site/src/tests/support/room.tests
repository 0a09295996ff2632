// Whether the parts of the page have room to be seen.
import test_tabs { BoundingBox, BrowserTab, css }

// Each of these parts is wholly on the screen, and clear of the others.
pub fn expect_to_fit(tab: BrowserTab, parts: Str, width: Int, height: Int) {
  expect not tab.overflows_horizontally(css("html, aside"))
  boxes = tab.bounding_boxes(css(parts))
  for i, box in boxes {
    expect box.x >= 0.0 and box.x + box.width <= F64(width)
    expect box.y >= 0.0 and box.y + box.height <= F64(height)
    expect not boxes[..i].any(other => other.overlaps(box))
  }
}

// Whether this is wholly inside the panel, and clear of the parts that stay put as it scrolls.
pub fn is_in_view(tab: BrowserTab, part: BoundingBox) -> Bool {
  panel = tab.bounding_box(css("aside"))
  panel.y <= part.y
    and part.y + part.height <= panel.y + panel.height
    and not tab.bounding_boxes(css("aside h2, aside button")).any(other => other.overlaps(part))
}
