// The materials that the researcher has brought herself. They follow the catalog's.
import json { Json }
import unicode
import ./catalog/glasses
import ./catalog/partners { Partner }
import ./partner_choice { PartnerChoice }
import ./rules/curve { Curve }
import ./rules/glass { Density, Glass, SofteningPoint }
import ./rules/limits { highest_density, highest_stiffness, lowest_density, lowest_stiffness }

pub const max_glasses = 20
pub const max_partners = 10
pub const max_name_letters = 30

pub type Name = Text where 1 <= it.char_count() <= max_name_letters

// These keep a glass on the plot.
pub type MyDensity = Density where lowest_density <= it <= highest_density
pub type MyStiffness = Int where lowest_stiffness <= it <= highest_stiffness

pub data MyGlass {
  key name: Name,
  density: MyDensity,
  stiffness: MyStiffness,
  softens_at: SofteningPoint,
  curve: Curve,
}

pub fn MyGlass.glass(self) -> Glass {
  claim result.name == @name and result.curve == @curve and result.softens_at == @softens_at
  claim result.density == @density and result.stiffness == @stiffness

  Glass {
    name: @name,
    family: "My glass",
    density: @density,
    stiffness: @stiffness,
    softens_at: @softens_at,
    curve: @curve,
  }
}

pub data MyPartner { key name: Name, curve: Curve }

// An edit is `outdated` if the material that it began from has been changed, renamed or removed.
pub type Refusal = name_taken | too_many | outdated

// Capitals make no difference here, but spacing does.
fn is_same_name(a: Str, b: Str) -> Bool {
  claim if a == b { result }

  a == b or unicode.name_key(a) == unicode.name_key(b)
}

// A name that's being saved has to pass this stricter test, in which any run of white space is one
// space. Those that an earlier page saved may not, so it can't be a rule of the type.
fn is_same_name_ignoring_spacing(a: Str, b: Str) -> Bool {
  claim if is_same_name(a, b) { result }

  is_same_name(a, b) or is_same_name(with_single_spaces(a), with_single_spaces(b))
}

// `unicode.words` would also split at a byte order mark, which isn't white space.
fn with_single_spaces(name: Str) -> Text {
  unicode.split_where(name, c => c.is_space()).filter(word => not word.is_empty()).join(" ")
}

// They're in the order that they were added.
pub type Materials {
  pub readonly glasses: List<MyGlass> = [],
  pub readonly partners: List<MyPartner> = [],
} where glasses.size <= max_glasses and partners.size <= max_partners
  claim every i, mine in @glasses {
    (every name in glasses.names { not is_same_name(name, mine.name) })
      and every earlier in 0..i { not is_same_name(@glasses[earlier].name, mine.name) }
  }
  claim every i, mine in @partners {
    (every partner in Partner.all { not is_same_name(partner.label, mine.name) })
      and every earlier in 0..i { not is_same_name(@partners[earlier].name, mine.name) }
  }

data Saved { glasses: List<MyGlass> = [], partners: List<MyPartner> = [] }

pub Saved is Json
pub Materials is Json

pub Materials is StandIn {
  fn stand_in(self) -> Saved { Saved { glasses: @glasses, partners: @partners } }

  fn from_stand_in(take saved: Saved) -> Materials? {
    if saved.glasses.size > max_glasses or saved.partners.size > max_partners { return none }
    for i, mine in saved.glasses {
      if glasses.names.any(name => is_same_name(name, mine.name)) { return none }
      if saved.glasses[..i].any(earlier => is_same_name(earlier.name, mine.name)) { return none }
    }

    for i, mine in saved.partners {
      if Partner.all.any(partner => is_same_name(partner.label, mine.name)) { return none }
      if saved.partners[..i].any(earlier => is_same_name(earlier.name, mine.name)) { return none }
    }

    Materials { glasses: saved.glasses, partners: saved.partners }
  }
}

// The harm to avoid is that a rule for new materials shuts out those that are already saved.
pub proof fn saved_materials_open(mine: Materials) {
  claim Materials.from_stand_in(mine.stand_in()) == mine
}

pub fn Materials.new() -> Materials { Materials {} }

// All that there are to screen.
pub fn Materials.all_glasses(self) -> List<Glass> {
  claim result.size == glasses.all.size + @glasses.size
    and result[..glasses.all.size] == glasses.all
  claim every i, mine in @glasses { result[glasses.all.size + i] == mine.glass() }

  glasses.all + @glasses.map(mine => mine.glass())
}

pub fn Materials.is_my_glass(self, name: Str) -> Bool { @glasses.any(mine => mine.name == name) }

pub fn Materials.has_glass(self, name: Str) -> Bool {
  glasses.names.has(name) or @is_my_glass(name)
}

// A glass that's being edited can keep `own_name`, in any capitals or spacing.
pub fn Materials.is_glass_name_taken(self, name: Str, own_name: Text?) -> Bool {
  glasses.names.any(other => is_same_name_ignoring_spacing(other, name))
    or @glasses.any(
      other => other.name != own_name and is_same_name_ignoring_spacing(other.name, name)
    )
}

pub spec fn Materials.can_take_glass(self, name: Str, original: MyGlass?) -> Bool {
  has_place = if original is some(edited) { @glasses.has(edited) } else { @glasses.size < 20 }
  has_place and not @is_glass_name_taken(name, original?.name)
}

// Adds a glass, or puts it in the place of `original`, which is the one that a form opened with.
pub fn Materials.save_glass(edit self, glass: MyGlass, original: MyGlass?) {
  claim succeeds == old @can_take_glass(glass.name, original)
  claim if fails { identical(self, old self) } else { identical(@partners, old @partners) }
  claim if succeeds and original is none { @glasses == old @glasses + [glass] }
  claim if succeeds and original is some(edited) {
    @glasses.size == old @glasses.size and every i, before in old @glasses {
      @glasses[i] == if before == edited { glass } else { before }
    }
  }

  // The harm to avoid is that a save wipes out figures or readings that its form never showed.
  claim every before in old @glasses { before == original or @glasses.has(before) }

  if @is_glass_name_taken(glass.name, original?.name) { fail Refusal.name_taken }
  if original is some(edited) {
    @glasses[@glasses.find(edited) else fail Refusal.outdated] = glass
  } else {
    if @glasses.size == max_glasses { fail Refusal.too_many }
    @glasses.push(glass)
  }
}

pub fn Materials.remove_glass(edit self, name: Str) {
  claim @glasses == (old @glasses).filter(mine => mine.name != name)
  claim identical(@partners, old @partners)

  @glasses.retain(mine => mine.name != name)
}

pub fn Materials.all_partners(self) -> List<PartnerChoice> {
  Partner.all.map(partner => PartnerChoice.catalog(partner))
    + @partners.map(mine => PartnerChoice.mine(mine.name))
}

fn Materials.is_my_partner(self, name: Str) -> Bool { @partners.any(mine => mine.name == name) }

pub fn Materials.has_partner(self, choice: PartnerChoice) -> Bool {
  if choice is :mine(name) { @is_my_partner(name) } else { true }
}

pub fn Materials.curve_of(self, choice: PartnerChoice) -> Curve {
  require @has_partner(choice)
  claim match choice {
    :catalog(partner) => result == partner.curve()
    :mine(name) => every mine in @partners {
      if mine.name == name { result == mine.curve }
    }
  }

  match choice {
    :catalog(partner) => partner.curve()
    :mine(name) => @partners.first_where(mine => mine.name == name)?.curve else panic("it's mine")
  }
}

pub fn Materials.is_partner_name_taken(self, name: Str, own_name: Text?) -> Bool {
  Partner.all.any(other => is_same_name_ignoring_spacing(other.label, name))
    or @partners.any(
      other => other.name != own_name and is_same_name_ignoring_spacing(other.name, name)
    )
}

pub spec fn Materials.can_take_partner(self, name: Str, original: MyPartner?) -> Bool {
  has_place = if original is some(edited) { @partners.has(edited) } else { @partners.size < 10 }
  has_place and not @is_partner_name_taken(name, original?.name)
}

// Adds a partner, or puts it in the place of `original`, which is the one that a form opened with.
pub fn Materials.save_partner(edit self, partner: MyPartner, original: MyPartner?) {
  claim succeeds == old @can_take_partner(partner.name, original)
  claim if fails { identical(self, old self) } else { identical(@glasses, old @glasses) }
  claim if succeeds and original is none { @partners == old @partners + [partner] }
  claim if succeeds and original is some(edited) {
    @partners.size == old @partners.size and every i, before in old @partners {
      @partners[i] == if before == edited { partner } else { before }
    }
  }

  // The harm to avoid is that a save wipes out figures or readings that its form never showed.
  claim every before in old @partners { before == original or @partners.has(before) }

  if @is_partner_name_taken(partner.name, original?.name) { fail Refusal.name_taken }
  if original is some(edited) {
    @partners[@partners.find(edited) else fail Refusal.outdated] = partner
  } else {
    if @partners.size == max_partners { fail Refusal.too_many }
    @partners.push(partner)
  }
}

pub fn Materials.remove_partner(edit self, name: Str) {
  claim @partners == (old @partners).filter(mine => mine.name != name)
  claim identical(@glasses, old @glasses)

  @partners.retain(mine => mine.name != name)
}
