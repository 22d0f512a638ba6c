// The study and my materials together, which is what a step of undo brings back.
import ./materials { Materials, MyGlass, MyPartner }
import ./rules/curve { Curve }
import ./rules/screening { Demands }
import ./study { Study }

pub type Workspace { pub readonly study: Study, pub readonly mine: Materials }
  claim every pin in @study.pins.all { @mine.has_glass(pin.name) }
  claim @mine.has_partner(@study.partner)

// The two are saved apart, so a study may name a material that's gone. A glass's pin is then freed,
// and a partner gives way to the catalog's first.
pub fn Workspace.new(take study: Study, take mine: Materials) -> Workspace {
  claim identical(result.mine, mine)
  claim result.study == Study { ..study, pins: result.study.pins, partner: result.study.partner }
  claim if mine.has_partner(study.partner) { result.study.partner == study.partner }
  claim result.study.pins.all == study.pins.all.filter(pin => mine.has_glass(pin.name))

  study.pins.retain(name => mine.has_glass(name))
  if not mine.has_partner(study.partner) { study.partner = :catalog(:silicon) }
  Workspace { study, mine }
}

pub fn Workspace.partner_curve(self) -> Curve { @mine.curve_of(@study.partner) }

pub fn Workspace.demands(self) -> Demands {
  claim result == @study.demands(@mine.curve_of(@study.partner))

  @study.demands(@partner_curve())
}

// The harm to avoid is that work on one glass changes what's said of another.
spec fn Workspace.judges_as(self, before: Workspace, changed: Text?) -> Bool {
  @mine.partners == before.mine.partners and every glass in before.mine.all_glasses() {
    glass.name == changed
      or (@mine.all_glasses().has(glass)
        and screening.judge(glass, @demands()) == screening.judge(glass, before.demands()))
  }
}

// Adds a glass, or puts it in the place of `original`, whose pin it keeps.
pub fn Workspace.save_glass(edit self, glass: MyGlass, original: MyGlass?) {
  claim succeeds == old @mine.can_take_glass(glass.name, original)
  claim if fails { identical(self, old self) } else { @mine.glasses.has(glass) }
  claim @judges_as(old self, original?.name)
  claim @study == Study { ..old @study, pins: @study.pins }
  claim if succeeds {
    @study.pins.all.size == old @study.pins.all.size and every i, pin in old @study.pins.all {
      @study.pins.all[i].color == pin.color
        and @study.pins.all[i].name
          == if pin.name == original?.name { glass.name } else { pin.name }
    }
  }

  @mine.save_glass(glass, original)
  if original is some(edited) { @study.pins.rename(edited.name, glass.name) }
}

// The name of a glass in the catalog changes nothing.
pub fn Workspace.remove_glass(edit self, name: Str) {
  claim not @mine.is_my_glass(name) and @judges_as(old self, Text(name))
  claim @study == Study { ..old @study, pins: @study.pins }
  claim @study.pins.all
    == (old @study.pins.all).filter(pin => pin.name != name or not old @mine.is_my_glass(name))

  if not @mine.is_my_glass(name) { return }
  @mine.remove_glass(name)
  @study.pins.retain(pinned => pinned != name)
  prove every pin in @study.pins.all { pin.name != name and (old @mine).has_glass(pin.name) }
}

spec fn Workspace.keeps_the_rest(self, before: Workspace, partner: Text?) -> Bool {
  @mine.glasses == before.mine.glasses
    and every other in before.mine.partners { other.name == partner or @mine.partners.has(other) }
}

// Adds a partner without choosing it, or puts it in the place of `original`.
pub fn Workspace.save_partner(edit self, partner: MyPartner, original: MyPartner?) {
  spec was_chosen = old @study.partner is :mine(name) and name == original?.name

  claim succeeds == old @mine.can_take_partner(partner.name, original)
  claim if fails { identical(self, old self) } else { @mine.partners.has(partner) }
  claim @keeps_the_rest(old self, original?.name)
  claim if succeeds {
    @study
      == if was_chosen { Study { ..old @study, partner: :mine(partner.name) } } else { old @study }
  }

  @mine.save_partner(partner, original)
  if @study.partner is :mine(name) and name == original?.name {
    @study.partner = :mine(partner.name)
  }
}

// Returns false if it's the chosen one, which stays.
pub fn Workspace.remove_partner(edit self, name: Str) -> Bool {
  claim result == (old @study.partner != :mine(name))
  claim @keeps_the_rest(old self, Text(name))
  claim if result {
    identical(@study, old @study) and not @mine.has_partner(:mine(name))
  } else {
    identical(self, old self)
  }

  if @study.partner == :mine(name) { return false }
  @mine.remove_partner(name)
  true
}
