// What's typed into the form for a material: how it's read, checked and saved.
import unicode
import ./materials {
  Materials, MyDensity, MyGlass, MyPartner, MyStiffness, Name, Refusal, max_name_letters,
}
import ./rules/curve { Span, max_celsius, max_ppm, min_celsius }
import ./rules/glass { Density, Glass, SofteningPoint, max_softening_point }
import ./rules/limits { highest_density, highest_stiffness, lowest_density, lowest_stiffness }
import ./rules/numbers
import ./rules/pasted { Mistake, Pasted }
import ./subject { Subject }
import ./words
import ./workspace { Workspace }

pub data Typing {
  name: Text = "",
  density: Text = "",
  stiffness: Text = "",
  softens_at: Text = "",
  readings: Text = "",
}

pub fn Typing.of_glass(glass: Glass) -> Typing {
  Typing {
    name: glass.name,
    density: "{glass.density}",
    stiffness: "{glass.stiffness}",
    softens_at: "{glass.softens_at}",
    readings: pasted.written(glass.curve),
  }
}

// What each field comes to, or none if it doesn't hold what it has to. The checks and the save both
// start from this, so that a long paste is read just once.
pub type Parsed {
  name: Name?,
  density: MyDensity?,
  stiffness: MyStiffness?,
  softens_at: SofteningPoint?,
  pasted: Pasted,
  pasted_text: Text,
}

pub fn Typing.parse(self) -> Parsed {
  Parsed {
    name: Name.of(Text(unicode.trim(@name))),
    density: read_density(@density),
    stiffness: read_stiffness(@stiffness),
    softens_at: read_softening_point(@softens_at),
    pasted: pasted.read(@readings),
    pasted_text: @readings,
  }
}

fn read_density(typed: Str) -> MyDensity? {
  MyDensity.of(Density.units(try numbers.decimal(typed, places: 2)))
}

fn read_stiffness(typed: Str) -> MyStiffness? {
  MyStiffness.of(try numbers.whole_allowing_point(typed))
}

fn read_softening_point(typed: Str) -> SofteningPoint? {
  SofteningPoint.of(try numbers.whole_allowing_point(typed))
}

fn Parsed.glass(self) -> MyGlass? {
  MyGlass {
    name: try @name,
    density: try @density,
    stiffness: try @stiffness,
    softens_at: try @softens_at,
    curve: try @pasted.curve(),
  }
}

fn Parsed.partner(self) -> MyPartner? { MyPartner { name: try @name, curve: try @pasted.curve() } }

// A field doesn't hold what it has to. `Parsed.problems` says which.
pub data Unreadable {}

// Returns the name that the material now has.
pub fn Parsed.save(self, subject: Subject, edit workspace: Workspace) -> Name {
  // If another tab has changed the material, that's the news, whatever else is wrong.
  if subject.is_outdated(workspace.mine) { fail Refusal.outdated }
  match subject {
    :glass(original) => {
      glass = @glass() else fail Unreadable {}
      workspace.save_glass(glass, original)
      glass.name
    }
    :partner(original) => {
      partner = @partner() else fail Unreadable {}
      workspace.save_partner(partner, original)
      partner.name
    }
  }
}

pub table Field | label: Str {
  name          | "Name"
  density       | "Density, g/cm³"
  stiffness     | "Stiffness, GPa"
  softening     | "Softening point, °C"
  readings      | "Readings"
}

pub data Problem { field: Field, text: Text }

// They're in the order of the fields.
pub fn Parsed.problems(self, subject: Subject, mine: Materials) -> List<Problem> {
  Field.all.flat_map(field => @check(field, subject, mine).map(text => Problem { field, text }))
}

// What's wrong with one field, if anything.
fn Parsed.check(self, field: Field, subject: Subject, mine: Materials) -> List<Text> {
  if subject is :partner(_) and field is :density | :stiffness | :softening { return [] }
  match field {
    :name => {
      name = @name else return ["A name has to have 1 to {max_name_letters} characters."]
      if subject.is_name_taken(name, mine) {
        ["Another {subject.noun()} has that name."]
      } else {
        []
      }
    }
    :density if @density is none => [
      "The density has to be from {lowest_density} to {words.density(highest_density)}, with two decimals at most.",
    ]
    :stiffness if @stiffness is none => [
      "The stiffness has to be a whole number from {lowest_stiffness} to {words.stiffness(highest_stiffness)}.",
    ]
    :softening if @softens_at is none => [
      "The softening point has to be a whole number from 0 to {words.degrees(max_softening_point)}.",
    ]
    :density | :stiffness | :softening => []
    :readings => @check_readings()
  }
}

// A wrong column makes every line bad, and a thousand sentences would bury the form.
const most_lines_named = 5

// All that keeps what's pasted from being a curve.
fn Parsed.check_readings(self) -> List<Text> {
  Pasted { readings: good, bad_lines: bad } = @pasted
  if bad.is_empty() and good.size < 2 { return ["There have to be two readings or more."] }
  lines = @pasted_text.lines()
  named = min(bad.size, most_lines_named)
  var found =
    bad[..named].map(it => "Line {it.line}, {quoted(lines[it.line - 1])}, {mistake(it.mistake)}.")
  if bad.size > named {
    found.push("There's a mistake on {(bad.size - named).with_noun("more line", "more lines")}.")
  }

  found
}

// The field has no line numbers, so a line is easier to find by how it begins.
fn quoted(line: Str) -> Text { "“{line.trim().first_bytes(30)}”" }

fn mistake(kind: Mistake) -> Text {
  allowed = words.range(Span { low: min_celsius, high: max_celsius })
  match kind {
    :not_two_numbers => "has to have exactly two numbers"
    :bad_temperature => "needs a whole temperature from {allowed}"
    :bad_length =>
      "needs a change of length within ±{words.whole_ppm(max_ppm)}, with one decimal at most"
    :repeats(earlier) => "repeats the temperature of line {earlier}"
  }
}
