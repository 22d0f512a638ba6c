// The form in which a material of mine is added or edited.
import widgets/dialog
import widgets/toasts
import ../entry { Entry }
import ../materials { MyGlass, MyPartner, Refusal, max_name_letters }
import ../rules/curve { Curve }
import ../rules/glass { Glass, max_softening_point }
import ../rules/limits { highest_density, highest_stiffness, lowest_density, lowest_stiffness }
import ../rules/pasted
import ../state
import ../subject { Subject }
import ../words
import ./glass_sheet
import ./mean_expansion { MeanSentence }

data Opening { subject: Subject, entry: Entry }

var opened: Opening? = none

pub fn add(subject: Subject, entry: Entry = Entry {}) {
  if subject.count_in(state.mine) == subject.most() { return toasts.show(no_room(subject)) }
  glass_sheet.close()
  @opened = Opening { subject, entry }
}

fn no_room(subject: Subject) -> Text {
  "You can have {subject.most()} {subject.plural()} of your own. Remove one first."
}

pub fn copy_glass(glass: Glass) {
  add(:glass(none), entry: Entry { ..Entry.of_glass(glass), name: "" })
}

pub fn edit_glass(glass: MyGlass) {
  glass_sheet.close()
  @opened = Opening { subject: :glass(glass), entry: Entry.of_glass(glass.glass()) }
}

pub fn copy_partner(curve: Curve) {
  add(:partner(none), entry: Entry { readings: pasted.written(curve) })
}

pub fn edit_partner(partner: MyPartner) {
  entry = Entry { name: partner.name, readings: pasted.written(partner.curve) }
  @opened = Opening { subject: :partner(partner), entry }
}

pub view MaterialForm() {
  if @opened is some(opening) { <Form opening={opening}/> }
}

view Form(opening: Opening) {
  var entry = copy opening.entry
  var subject = copy opening.subject
  var has_tried = false
  var refusal = ""

  live title = @subject.original_name().map(name => "Edit {name}") else "Add a {@subject.noun()}"
  live problems = if @has_tried { problems_in(@entry, @subject) } else { [] }

  fn save() {
    if state.is_dragging { return }
    (@has_tried, @refusal) = (true, "")

    // If another tab has changed the material, that's the news, whatever else is wrong.
    state.catch_up()
    if @subject.is_outdated(state.mine) { return explain(:outdated) }
    if @problems.first() is some(first) { return Window.focus("entry-{first.field.name}") }
    store() catch why { return explain(why) }
    @opened = none
  }

  fn store() {
    match copy @subject {
      :glass(original) => {
        glass = @entry.glass() else panic("the entry has no problems")
        state.change_mine(it => it.save_glass(glass, original))
        glass_sheet.open(glass.name)
      }
      :partner(original) => {
        partner = @entry.partner() else panic("the entry has no problems")
        state.change_mine(it => it.save_partner(partner, original))
      }
    }
  }

  // Each of these is another tab's doing.
  fn explain(why: Refusal) {
    match why {
      :name_taken => Window.focus("entry-name")
      :too_many => @refusal = no_room(@subject)
      :outdated => {
        @refusal =
          "Another tab has changed, renamed or removed it. Save again to add it as a new one."
        (@subject, @has_tried) = (@subject.as_new(), false)
      }
    }
  }

  // A stray click outside this kind of dialog doesn't throw away what's been typed.
  <dialog.AlertDialog
    role="dialog"
    class="material-form"
    aria-label={@title}
    on.close={@opened = none}
  >
    <form on.submit={save()}>
      <h2>{@title}</h2>
      <TextField field={:name} text={edit @entry.name} problems={@problems} autofocus/>
      if @subject is :glass(_) { <Properties entry={edit @entry} problems={@problems}/> }
      <ReadingsField text={edit @entry.readings} problems={@problems}/>
      if not @refusal.is_empty() { <p class="problem" role="alert">{@refusal}</p> }
      <footer>
        <button type="button" on.click={@opened = none}>"Cancel"</button>
        <button class="primary">"Save"</button>
      </footer>
    </form>
  </dialog.AlertDialog>
}

view Properties(edit entry: Entry, problems: [Problem]) {
  <div class="properties">
    <TextField field={:density} text={edit @entry.density} problems={problems} inputmode="decimal"/>
    <TextField
      field={:stiffness}
      text={edit @entry.stiffness}
      problems={problems}
      inputmode="numeric"
    />
    <TextField
      field={:softening}
      text={edit @entry.softens_at}
      problems={problems}
      inputmode="numeric"
    />
  </div>
}

table Field | label: Str {
  name      | "Name"
  density   | "Density, g/cm³"
  stiffness | "Stiffness, GPa"
  softening | "Softening point, °C"
  readings  | "Readings"
}

data Problem { field: Field, text: Text }

// What's wrong with one field, if anything.
fn Field.check(self, entry: Entry, subject: Subject) -> List<Text> {
  if subject is :partner(_) and self is :density | :stiffness | :softening { return [] }
  match self {
    :name => {
      name =
        entry.read_name() else return ["A name has to have 1 to {max_name_letters} characters."]
      if subject.is_name_taken(name, state.mine) {
        ["Another {subject.noun()} has that name."]
      } else {
        []
      }
    }
    :density if entry.read_density() is none => [
      "The density has to be from {lowest_density} to {words.density(highest_density)}, with two decimals at most.",
    ]
    :stiffness if entry.read_stiffness() is none => [
      "The stiffness has to be a whole number from {lowest_stiffness} to {words.stiffness(highest_stiffness)}.",
    ]
    :softening if entry.read_softening_point() is none => [
      "The softening point has to be a whole number from 0 to {words.degrees(max_softening_point)}.",
    ]
    :density | :stiffness | :softening => []
    :readings => words.mistakes(entry.readings)
  }
}

fn problems_in(entry: Entry, subject: Subject) -> List<Problem> {
  Field.all.flat_map(field => field.check(entry, subject).map(text => Problem { field, text }))
}

view TextField(field: Field, edit text: Text, problems: [Problem], ...input) {
  <div class="entry">
    <label for="entry-{field.name}">{field.label}</label>
    <input
      id="entry-{field.name}"
      autocomplete="off"
      value={edit @text}
      aria-invalid={problems.any(it => it.field == field)}
      aria-describedby="problems-{field.name}"
      ...
    />
    <Problems field={field} problems={problems}/>
  </div>
}

view ReadingsField(edit text: Text, problems: [Problem]) {
  live so_far = pasted.read(@text)

  <div class="entry">
    <label for="entry-readings">{Field.readings.label}</label>
    <p class="hint">
      "On each line, a temperature in °C and a change of length in ppm, from any zero."
    </p>
    <textarea
      id="entry-readings"
      spellcheck="false"
      value={edit @text}
      aria-invalid={problems.any(it => it.field == :readings)}
      aria-describedby="problems-readings"
    ></textarea>
    <p class="hint tally" role="status">
      {words.tally(@so_far)}

      // A bad line keeps the readings from being saved, but the good ones still have a mean.
      if Curve.of(@so_far.readings) is some(curve) { " " <MeanSentence curve={curve}/> }
    </p>
    <Problems field={:readings} problems={problems}/>
  </div>
}

view Problems(field: Field, problems: [Problem]) {
  <div id="problems-{field.name}">
    for i, problem in problems.filter(it => it.field == field) key i {
      <p class="problem">{problem.text}</p>
    }
  </div>
}
