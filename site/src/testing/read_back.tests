// How tests read the page back. The figures that they expect were worked out by a separate program,
// in exact fractions.
import json
import test_tabs { BrowserTab, css }
import ../catalog/partners { Partner }
import ../materials { Materials }
import ../model { Choices }
import ../rules/glass { Density }
import ../rules/limits { Edge, Limits }

// How many glasses the three tabs say have passed, have failed and are untested.
pub fn counts(tab: BrowserTab) -> Text { tab.texts(css(".ranking .count")).join(" ") }

pub fn names(tab: BrowserTab) -> List<Text> { tab.texts(css(".glasses tbody .name")) }

pub fn row_of(tab: BrowserTab, name: Str) -> Text {
  tab.texts(css(".glasses tbody tr", showing: name)).join(" | ")
}

pub fn warnings(tab: BrowserTab) -> List<Text> { tab.texts(css(".caution p")) }

pub fn cards(tab: BrowserTab) -> List<Text> { tab.texts(css(".finalists li")) }

// The name of each of my glasses and then my partners, or else its whole row.
pub fn my_materials(tab: BrowserTab, with_readings: Bool = false) -> List<Text> {
  tab.texts(css(if with_readings { ".my-materials li" } else { ".my-materials li strong" }))
}

pub fn tally(tab: BrowserTab) -> Text { tab.texts(css(".tally")).join("") }

pub fn problems(tab: BrowserTab) -> List<Text> { tab.texts(css(".problem")) }

// The study as the page's controls show it, and my materials as they're saved.
pub fn choices_on(tab: BrowserTab) -> Choices {
  steps =
    List.filled_by(tab.count(css(".step")), i => whole_in(tab.value("Temperature of step {i + 1}")))
  edges = Edge.all.map(edge => whole_in(tab.attribute(edge.label, "aria-valuenow") else ""))
  mine = json.decode<Materials>(tab.stored(:local, "materials") else `{}`)
  chosen = tab.value("Partner material")
  my_partner = mine.partners.first_where(partner => "mine-{partner.name}" == chosen)
  expect my_partner is not none or Partner.from_name(chosen) is not none
  Choices {
    partner: Partner.from_name(chosen) else :silicon,
    my_partner,
    my_glasses: mine.glasses,
    steps,
    bond: List.filled_by(steps.size, i => tab.is_checked("Bond at step {i + 1}")).find(true)
      else panic("a step is the bond"),
    tolerance: tab.value("Mismatch allowed").to_int(),
    limits: Limits {
      min_density: Density.units(edges[0]),
      max_density: Density.units(edges[1]),
      min_stiffness: edges[2],
      max_stiffness: edges[3],
    },
  }
}

fn whole_in(text: Str) -> Int { text.to_int() else panic("a control holds a whole number") }
