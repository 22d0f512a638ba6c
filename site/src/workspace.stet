// The study and my materials together, which is what a step of undo brings back.
import ./materials { Materials, MyGlass }
import ./study { Study }

pub type Workspace { pub readonly study: Study, pub readonly mine: Materials }
  claim every pin in @study.pins.all { @mine.has_glass(pin.name) }

// The two are saved apart, so a study may name a material that's gone. Its pin is then freed.
pub fn Workspace.new(take study: Study, take mine: Materials) -> Workspace {
  claim identical(result.mine, mine)
  claim result.study == Study { ..study, pins: result.study.pins }
  claim result.study.pins.all == study.pins.all.filter(pin => mine.has_glass(pin.name))

  study.pins.retain(name => mine.has_glass(name))
  Workspace { study, mine }
}

// Adds a glass, or puts it in the place of the one that's named, whose pin it keeps.
pub fn Workspace.save_glass(edit self, glass: MyGlass, replacing: Text?) {
  claim if fails { identical(self, old self) }
  claim @study == Study { ..old @study, pins: @study.pins }
  claim if succeeds {
    @study.pins.all.size == old @study.pins.all.size and every i, pin in old @study.pins.all {
      @study.pins.all[i].color == pin.color
        and @study.pins.all[i].name == if pin.name == replacing { glass.name } else { pin.name }
    }
  }

  @mine.save_glass(glass, replacing)
  if replacing is some(name) { @study.pins.rename(name, glass.name) }
}

// The name of a glass in the catalog changes nothing.
pub fn Workspace.remove_glass(edit self, name: Str) {
  claim @study == Study { ..old @study, pins: @study.pins }
  claim @study.pins.all
    == (old @study.pins.all).filter(pin => pin.name != name or not old @mine.is_my_glass(name))

  if not @mine.is_my_glass(name) { return }
  @mine.remove_glass(name)
  @study.pins.retain(pinned => pinned != name)
}
