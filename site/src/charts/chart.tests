import test_tabs { BrowserTab, css, open_tab }
import ../model { Choices }
import ../testing/actions { load }
import ../testing/samples { outsized }

with test_tabs

// The pairs of labels that are less than a pixel apart.
fn touching(tab: BrowserTab, selector: Str) -> List<Text> {
  (labels, boxes) = (tab.texts(css(selector)), tab.bounding_boxes(css(selector)))
  var pairs = List<Text>()
  for later, box in boxes {
    reach = test_tabs.BoundingBox { ..box, x: box.x - 1.0, width: box.width + 2.0 }
    for earlier in 0..later {
      if reach.overlaps(boxes[earlier]) { pairs.push("{labels[earlier]} and {labels[later]}") }
    }
  }

  pairs
}

const cycling: List<Int> = [380, 20, 260, -40, 125, -40, 125, -40, 125, -40, 125, 20]

test "on a phone, the labels of twelve steps don't touch" {
  tab = open_tab("/")
  tab.resize(360, 800)
  load(tab, Choices { steps: cycling, bond: 0 })
  tab.click("Step by step")
  expect touching(tab, "#history text") == []
}

// Fused silica on steel, with the most that can be allowed, has the longest figures on a y axis.
test "no two labels of any chart touch, whatever the window, the steps and their names" {
  set_time_limit(3m)
  tab = open_tab("/")
  tab.resize(each(320, 360, 800, 1280), 800)
  tab.click("Step by step")
  for count in [2, 3, 5, 8, 12] {
    for name in ["", "Cool", "WWWW", "WWWWWWWWWWW", "陽極接合と冷却", "Anodic bond, under vacuum"] {
      steps = List.filled_by(count, i => if i % 2 == 0 { 740 - i } else { -100 + i })
      choices = Choices { partner: :steel, steps, bond: 0, tolerance: 20_000 }
      load(tab, choices, pinned: ["Wren 5"], step_name: name)
      expect touching(tab, "#history text") == []

      // Labels are left out only if need be, and never at the ends.
      labels = tab.texts(css("#history .x-axis .tick"))
      expect labels.size * 2 >= min(count, 10)
      expect labels[0].ends_with("740")
      expect labels[labels.size - 1].ends_with(model.signed(steps[count - 1]))
    }
  }

  tab.click("By temperature")
  expect touching(tab, ".chart text") == []
}

test "nor do they touch with the largest figures that my materials can have" {
  tab = open_tab("/")
  tab.resize(360, 800)
  load(tab, outsized(), pinned: outsized().my_glasses.map(glass => glass.name))
  expect touching(tab, ".chart text") == []
}
