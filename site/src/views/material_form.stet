// The form in which a material of mine is added or edited.
import widgets/dialog
import widgets/toasts
import ../entry { Entry }
import ../materials { MyGlass, MyPartner, Refusal, max_glasses, max_name_letters, max_partners }
import ../rules/curve { Curve }
import ../rules/glass { Glass, max_softening_point }
import ../rules/limits { highest_density, highest_stiffness, lowest_density, lowest_stiffness }
import ../rules/pasted
import ../state
import ../words
import ./glass_sheet
import ./mean_expansion { MeanSentence }

pub table Kind | plural: Str | most: Int {
  glass        | "glasses"   | max_glasses
  partner      | "partners"  | max_partners
}

pub fn Kind.count(self) -> Int {
  if self == :glass { state.mine.glasses.size } else { state.mine.partners.size }
}

fn Kind.is_taken(self, name: Str, replacing: Text?) -> Bool {
  match self {
    :glass => state.mine.is_glass_name_taken(name, replacing)
    :partner => state.mine.is_partner_name_taken(name, replacing)
  }
}

fn Kind.no_room(self) -> Text {
  "You can have {@most} {@plural} of your own. Remove one first."
}

// The material that's being edited, as it was when the form opened.
type Original = glass(MyGlass) | partner(MyPartner)

fn Original.name(self) -> Text {
  match self {
    :glass(glass) => glass.name
    :partner(partner) => partner.name
  }
}

fn Original.is_still_there(self) -> Bool {
  match self {
    :glass(glass) => state.mine.glasses.has(glass)
    :partner(partner) => state.mine.partners.has(partner)
  }
}

data Opening { kind: Kind, entry: Entry, original: Original? = none }

var opened: Opening? = none

pub fn add(kind: Kind, entry: Entry = Entry {}) {
  if kind.count() == kind.most { return toasts.show(kind.no_room()) }
  glass_sheet.close()
  @opened = Opening { kind, entry }
}

pub fn copy_glass(glass: Glass) {
  add(:glass, entry: Entry { ..Entry.of_glass(glass), name: "" })
}

pub fn edit_glass(glass: MyGlass) {
  glass_sheet.close()
  @opened = Opening { kind: :glass, entry: Entry.of_glass(glass.glass()), original: :glass(glass) }
}

pub fn copy_partner(curve: Curve) {
  add(:partner, entry: Entry { readings: pasted.written(curve) })
}

pub fn edit_partner(partner: MyPartner) {
  entry = Entry { name: partner.name, readings: pasted.written(partner.curve) }
  @opened = Opening { kind: :partner, entry, original: :partner(partner) }
}

pub view MaterialForm() {
  if @opened is some(opening) { <Form opening={opening}/> }
}

view Form(opening: Opening) {
  var entry = copy opening.entry
  var original = copy opening.original
  var has_tried = false
  var refusal = ""

  live title = @original.map(it => "Edit {it.name()}") else "Add a {opening.kind.name}"
  live problems = if @has_tried { problems_in(@entry, opening.kind, @original?.name()) } else { [] }

  fn save() {
    if state.is_dragging { return }
    (@has_tried, @refusal) = (true, "")

    // If another tab has changed the material, that's the news, whatever else is wrong.
    state.catch_up()
    if @original is some(edited) and not edited.is_still_there() { return explain(:outdated) }
    if @problems.first() is some(first) { return Window.focus("entry-{first.field.name}") }
    store() catch why { return explain(why) }
    @opened = none
  }

  fn store() {
    if opening.kind == :glass {
      glass = @entry.glass() else panic("the entry has no problems")
      replacing = if @original is some(:glass(edited)) { some(edited) } else { none }
      state.change_mine(it => it.save_glass(glass, replacing))
      glass_sheet.open(glass.name)
    } else {
      partner = @entry.partner() else panic("the entry has no problems")
      replacing = if @original is some(:partner(edited)) { some(edited) } else { none }
      state.change_mine(it => it.save_partner(partner, replacing))
    }
  }

  // Each of these is another tab's doing.
  fn explain(why: Refusal) {
    match why {
      :name_taken => Window.focus("entry-name")
      :too_many => @refusal = opening.kind.no_room()
      :outdated => {
        @refusal =
          "Another tab has changed, renamed or removed it. Save again to add it as a new one."
        (@original, @has_tried) = (none, false)
      }
    }
  }

  // A stray click outside this kind of dialog doesn't throw away what's been typed.
  <dialog.AlertDialog
    role="dialog"
    class="material-form"
    aria-label={@title}
    on.close={@opened = none}
  >
    <form on.submit={save()}>
      <h2>{@title}</h2>
      <TextField field={:name} text={edit @entry.name} problems={@problems} autofocus/>
      if opening.kind == :glass { <Properties entry={edit @entry} problems={@problems}/> }
      <ReadingsField text={edit @entry.readings} problems={@problems}/>
      if not @refusal.is_empty() { <p class="problem" role="alert">{@refusal}</p> }
      <footer>
        <button type="button" on.click={@opened = none}>"Cancel"</button>
        <button class="primary">"Save"</button>
      </footer>
    </form>
  </dialog.AlertDialog>
}

view Properties(edit entry: Entry, problems: [Problem]) {
  <div class="properties">
    <TextField field={:density} text={edit @entry.density} problems={problems} inputmode="decimal"/>
    <TextField
      field={:stiffness}
      text={edit @entry.stiffness}
      problems={problems}
      inputmode="numeric"
    />
    <TextField
      field={:softening}
      text={edit @entry.softens_at}
      problems={problems}
      inputmode="numeric"
    />
  </div>
}

table Field | label: Str {
  name      | "Name"
  density   | "Density, g/cm³"
  stiffness | "Stiffness, GPa"
  softening | "Softening point, °C"
  readings  | "Readings"
}

data Problem { field: Field, text: Text }

// What's wrong with one field, if anything.
fn Field.check(self, entry: Entry, kind: Kind, replacing: Text?) -> List<Text> {
  if kind == :partner and self is :density | :stiffness | :softening { return [] }
  match self {
    :name => {
      name =
        entry.read_name() else return ["A name has to have 1 to {max_name_letters} characters."]
      if kind.is_taken(name, replacing) { ["Another {kind.name} has that name."] } else { [] }
    }
    :density if entry.read_density() is none => [
      "The density has to be from {lowest_density} to {words.density(highest_density)}, with two decimals at most.",
    ]
    :stiffness if entry.read_stiffness() is none => [
      "The stiffness has to be a whole number from {lowest_stiffness} to {words.stiffness(highest_stiffness)}.",
    ]
    :softening if entry.read_softening_point() is none => [
      "The softening point has to be a whole number from 0 to {words.degrees(max_softening_point)}.",
    ]
    :density | :stiffness | :softening => []
    :readings => words.mistakes(entry.readings)
  }
}

fn problems_in(entry: Entry, kind: Kind, replacing: Text?) -> List<Problem> {
  Field.all.flat_map(field => field.check(entry, kind, replacing)
    .map(text => Problem { field, text }))
}

view TextField(field: Field, edit text: Text, problems: [Problem], ...input) {
  <div class="entry">
    <label for="entry-{field.name}">{field.label}</label>
    <input
      id="entry-{field.name}"
      autocomplete="off"
      value={edit @text}
      aria-invalid={problems.any(it => it.field == field)}
      aria-describedby="problems-{field.name}"
      ...
    />
    <Problems field={field} problems={problems}/>
  </div>
}

view ReadingsField(edit text: Text, problems: [Problem]) {
  live so_far = pasted.read(@text)

  <div class="entry">
    <label for="entry-readings">{Field.readings.label}</label>
    <p class="hint">
      "On each line, a temperature in °C and a change of length in ppm, from any zero."
    </p>
    <textarea
      id="entry-readings"
      spellcheck="false"
      value={edit @text}
      aria-invalid={problems.any(it => it.field == :readings)}
      aria-describedby="problems-readings"
    ></textarea>
    <p class="hint tally" role="status">
      {words.tally(@so_far)}

      // A bad line keeps the readings from being saved, but the good ones still have a mean.
      if Curve.of(@so_far.readings) is some(curve) { " " <MeanSentence curve={curve}/> }
    </p>
    <Problems field={:readings} problems={problems}/>
  </div>
}

view Problems(field: Field, problems: [Problem]) {
  <div id="problems-{field.name}">
    for i, problem in problems.filter(it => it.field == field) key i {
      <p class="problem">{problem.text}</p>
    }
  </div>
}
