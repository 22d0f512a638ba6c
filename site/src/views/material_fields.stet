// The fields of the form for a material, each with its problems below it.
import ../rules/curve { Curve }
import ../rules/pasted
import ../subject { Subject }
import ../typing { Field, Problem, Typing }
import ../words
import ./mean_expansion { MeanSentence }

pub view MaterialFields(subject: Subject, edit typing: Typing, problems: [Problem]) {
  <TextField field={:name} text={edit @typing.name} problems={problems} autofocus/>
  if subject is :glass(_) { <Properties typing={edit @typing} problems={problems}/> }
  <ReadingsField text={edit @typing.readings} problems={problems}/>
}

pub fn focus(field: Field) { Window.focus("entry-{field.name}") }

view Properties(edit typing: Typing, problems: [Problem]) {
  <div class="properties">
    <TextField
      field={:density}
      text={edit @typing.density}
      problems={problems}
      inputmode="decimal"
    />
    <TextField
      field={:stiffness}
      text={edit @typing.stiffness}
      problems={problems}
      inputmode="numeric"
    />
    <TextField
      field={:softening}
      text={edit @typing.softens_at}
      problems={problems}
      inputmode="numeric"
    />
  </div>
}

view TextField(field: Field, edit text: Text, problems: [Problem], ...input) {
  <div class="entry">
    <label for="entry-{field.name}">{field.label}</label>
    <input
      id="entry-{field.name}"
      autocomplete="off"
      value={edit @text}
      aria-invalid={problems.any(it => it.field == field)}
      aria-describedby="problems-{field.name}"
      ...
    />
    <Problems field={field} problems={problems}/>
  </div>
}

view ReadingsField(edit text: Text, problems: [Problem]) {
  live so_far = pasted.read(@text)

  <div class="entry">
    <label for="entry-readings">{Field.readings.label}</label>
    <p class="hint">
      "On each line, a temperature in °C and a change of length in ppm, from any zero."
    </p>
    <textarea
      id="entry-readings"
      spellcheck="false"
      value={edit @text}
      aria-invalid={problems.any(it => it.field == :readings)}
      aria-describedby="problems-readings"
    ></textarea>
    <p class="hint tally" role="status">
      {words.tally(@so_far)}

      // A bad line keeps the readings from being saved, but the good ones still have a mean.
      if Curve.of(@so_far.readings) is some(curve) { " " <MeanSentence curve={curve}/> }
    </p>
    <Problems field={:readings} problems={problems}/>
  </div>
}

view Problems(field: Field, problems: [Problem]) {
  <div id="problems-{field.name}">
    for i, problem in problems.filter(it => it.field == field) key i {
      <p class="problem">{problem.text}</p>
    }
  </div>
}
