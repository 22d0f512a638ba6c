// What's typed into the form for a material, and what it comes to.
import unicode
import ./materials { MyDensity, MyGlass, MyPartner, MyStiffness, Name }
import ./rules/glass { Density, Glass, SofteningPoint }
import ./rules/pasted

pub data Entry {
  name: Text = "",
  density: Text = "",
  stiffness: Text = "",
  softens_at: Text = "",
  readings: Text = "",
}

pub fn Entry.of_glass(glass: Glass) -> Entry {
  Entry {
    name: glass.name,
    density: "{glass.density}",
    stiffness: "{glass.stiffness}",
    softens_at: "{glass.softens_at}",
    readings: pasted.written(glass.curve),
  }
}

pub fn Entry.read_name(self) -> Name? { Name.of(Text(unicode.trim(@name))) }

pub fn Entry.read_density(self) -> MyDensity? {
  MyDensity.of(Density.units(try pasted.read_number(@density, places: 2)))
}

pub fn Entry.read_stiffness(self) -> MyStiffness? {
  MyStiffness.of(try pasted.read_whole(@stiffness))
}

pub fn Entry.read_softening_point(self) -> SofteningPoint? {
  SofteningPoint.of(try pasted.read_whole(@softens_at))
}

pub fn Entry.glass(self) -> MyGlass? {
  MyGlass {
    name: try @read_name(),
    density: try @read_density(),
    stiffness: try @read_stiffness(),
    softens_at: try @read_softening_point(),
    curve: try pasted.read(@readings).curve(),
  }
}

pub fn Entry.partner(self) -> MyPartner? {
  MyPartner { name: try @read_name(), curve: try pasted.read(@readings).curve() }
}
