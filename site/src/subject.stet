// What the form for a material is about.
import ./materials { Materials, MyGlass, MyPartner, max_glasses, max_partners }

// For an edit, `original` is the material as it was when the form opened. A new one has none.
pub type Subject = glass(original: MyGlass?) | partner(original: MyPartner?)

pub fn Subject.noun(self) -> Str {
  if self is :glass(_) { "glass" } else { "partner" }
}

pub fn Subject.plural(self) -> Str {
  if self is :glass(_) { "glasses" } else { "partners" }
}

// How many of its kind I can have.
pub fn Subject.most(self) -> Int {
  if self is :glass(_) { max_glasses } else { max_partners }
}

// How many of its kind I have.
pub fn Subject.count_in(self, mine: Materials) -> Int {
  if self is :glass(_) { mine.glasses.size } else { mine.partners.size }
}

pub fn Subject.original_name(self) -> Text? {
  match self {
    :glass(original) => original?.name
    :partner(original) => original?.name
  }
}

// The same kind of material, to be added and not edited.
pub fn Subject.as_new(self) -> Subject {
  if self is :glass(_) { :glass(none) } else { :partner(none) }
}

// Whether the original has been changed, renamed or removed.
pub fn Subject.is_outdated(self, mine: Materials) -> Bool {
  match self {
    :glass(original) => original is some(glass) and not mine.glasses.has(glass)
    :partner(original) => original is some(partner) and not mine.partners.has(partner)
  }
}

pub fn Subject.is_name_taken(self, name: Str, mine: Materials) -> Bool {
  match self {
    :glass(_) => mine.is_glass_name_taken(name, @original_name())
    :partner(_) => mine.is_partner_name_taken(name, @original_name())
  }
}
