import test_tabs { BrowserTab, css, open_tab }
import ../model { Choices }
import ../views/reading { load }

with test_tabs

// The pairs of labels that are less than a pixel apart.
fn touching(tab: BrowserTab, selector: Str) -> List<Text> {
  (labels, boxes) = (tab.texts(css(selector)), tab.bounding_boxes(css(selector)))
  var pairs = List<Text>()
  for later, box in boxes {
    reach = test_tabs.BoundingBox { ..box, x: box.x - 1.0, width: box.width + 2.0 }
    for earlier in 0..later {
      if reach.overlaps(boxes[earlier]) { pairs.push("{labels[earlier]} and {labels[later]}") }
    }
  }

  pairs
}

const cycling: List<Int> = [380, 20, 260, -40, 125, -40, 125, -40, 125, -40, 125, 20]

test "on a phone, the labels of twelve steps don't touch" {
  tab = open_tab("/")
  tab.resize(360, 800)
  load(tab, Choices { steps: cycling, bond: 0 })
  tab.click("Step by step")
  expect touching(tab, "#history text") == []
}
