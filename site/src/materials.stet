// The materials that the researcher has brought herself. They follow the catalog's.
import json { Json }
import unicode
import ./catalog/glasses
import ./rules/curve { Curve }
import ./rules/glass { Density, Glass, SofteningPoint }
import ./rules/limits { highest_density, highest_stiffness, lowest_density, lowest_stiffness }

pub const max_glasses = 20
pub const max_name_letters = 30

pub type Name = Text where 1 <= it.char_count() <= max_name_letters

// These keep a glass on the plot.
pub type MyDensity = Density where lowest_density <= it <= highest_density
pub type MyStiffness = Int where lowest_stiffness <= it <= highest_stiffness

pub data MyGlass {
  key name: Name,
  density: MyDensity,
  stiffness: MyStiffness,
  softens_at: SofteningPoint,
  curve: Curve,
}

pub fn MyGlass.glass(self) -> Glass {
  claim result.name == @name and result.curve == @curve and result.softens_at == @softens_at
  claim result.density == @density and result.stiffness == @stiffness

  Glass {
    name: @name,
    family: "My glass",
    density: @density,
    stiffness: @stiffness,
    softens_at: @softens_at,
    curve: @curve,
  }
}

// A material is `gone` if another tab has renamed or removed it while it was being edited.
pub type Refusal = name_taken | too_many | gone

fn is_same_name(a: Str, b: Str) -> Bool { unicode.name_key(a) == unicode.name_key(b) }

// They're in the order that they were added.
pub type Materials { pub readonly glasses: List<MyGlass> = [] } where glasses.size <= max_glasses
  claim every i, mine in @glasses {
    (every name in glasses.names { not is_same_name(name, mine.name) })
      and every earlier in 0..i { not is_same_name(@glasses[earlier].name, mine.name) }
  }

pub Materials is Json

pub fn Materials.new() -> Materials { Materials {} }

// All that there are to screen.
pub fn Materials.all_glasses(self) -> List<Glass> {
  claim result == glasses.all + @glasses.map(mine => mine.glass())

  glasses.all + @glasses.map(mine => mine.glass())
}

pub fn Materials.is_my_glass(self, name: Str) -> Bool { @glasses.any(mine => mine.name == name) }

pub fn Materials.has_glass(self, name: Str) -> Bool {
  glasses.names.has(name) or @is_my_glass(name)
}

// A glass that's being edited can keep its own name, in any capitals.
pub fn Materials.is_glass_name_taken(self, name: Str, replacing: Text?) -> Bool {
  glasses.names.any(other => is_same_name(other, name))
    or @glasses.any(other => other.name != replacing and is_same_name(other.name, name))
}

// Adds a glass, or puts it in the place of the one that's named.
pub fn Materials.save_glass(edit self, glass: MyGlass, replacing: Text?) {
  spec has_place = if replacing is some(name) {
    old @is_my_glass(name)
  } else {
    old @glasses.size < 20
  }

  claim succeeds == (has_place and not old @is_glass_name_taken(glass.name, replacing))
  claim if fails { identical(self, old self) }
  claim if succeeds and replacing is none { @glasses == old @glasses + [glass] }
  claim if succeeds and replacing is some(name) {
    @glasses.size == old @glasses.size and every i, before in old @glasses {
      @glasses[i] == if before.name == name { glass } else { before }
    }
  }

  if @is_glass_name_taken(glass.name, replacing) { fail Refusal.name_taken }
  if replacing is some(name) {
    @glasses[@glasses.find_where(mine => mine.name == name) else fail Refusal.gone] = glass
  } else {
    if @glasses.size == max_glasses { fail Refusal.too_many }
    @glasses.push(glass)
  }
}

pub fn Materials.remove_glass(edit self, name: Str) {
  claim @glasses == (old @glasses).filter(mine => mine.name != name)

  @glasses.retain(mine => mine.name != name)
}
