// Which partner a study is for. One of mine goes by its name.
import ./catalog/partners { Partner }

pub type PartnerChoice = catalog(Partner) | mine(Text)

pub fn PartnerChoice.label(self) -> Text {
  match self {
    :catalog(partner) => partner.label
    :mine(name) => name
  }
}

// The label as it's written in the middle of a sentence.
pub fn PartnerChoice.noun(self) -> Text {
  if self is :catalog(partner) { partner.noun() } else { @label() }
}

pub fn PartnerChoice.use(self) -> Str {
  if self is :catalog(partner) { partner.use } else { "My partner" }
}

// No two choices have the same.
pub fn PartnerChoice.id(self) -> Text {
  match self {
    :catalog(partner) => partner.name
    :mine(name) => "mine-{name}"
  }
}
