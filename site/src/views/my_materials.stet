// The list of my materials.
import icons { Icon }
import ../materials { max_glasses }
import ../rules/curve { Curve }
import ../state
import ../words
import ./material_form

pub view MyMaterials() {
  <section class="panel my-materials" aria-labelledby="materials-title">
    <header>
      <h2 id="materials-title">"My materials"</h2>
      <p>"They're saved in this browser."</p>
    </header>
    <MyGlasses/>
  </section>
}

view MyGlasses() {
  <div class="my-glasses">
    <header>
      <h3>"Glasses " <small>"{state.mine.glasses.size} of {max_glasses}"</small></h3>
      <button class="small" on.click={material_form.add_glass()}>
        <Icon name={icons.plus}/>"Add a glass"
      </button>
    </header>
    <ul tabindex="-1">
      for mine in state.mine.glasses {
        <Material
          name={mine.name}
          curve={mine.curve}
          on.copy={material_form.copy_glass(mine.glass())}
          on.edit={material_form.edit_glass(mine.glass())}
          on.remove={state.change_mine(it => it.remove_glass(mine.name))}
        />
      }
    </ul>
    <p class="hint">"To measure one of the catalog's further, open its sheet and copy it."</p>
  </div>
}

view Material(name: Str, curve: Curve, on.copy, on.edit, on.remove) {
  <li>
    <div class="two-lines">
      <strong>{name}</strong>
      <small>{words.readings(curve.readings.size, curve.measured())}</small>
    </div>
    <button class="ghost icon small" aria-label="Copy {name}" data-tip="Copy" on.click={on.copy()}>
      <Icon name={icons.copy_plus}/>
    </button>
    <button class="ghost icon small" aria-label="Edit {name}" data-tip="Edit" on.click={on.edit()}>
      <Icon name={icons.pencil}/>
    </button>
    <button
      class="ghost icon small"
      aria-label="Remove {name}"
      data-tip="Remove"
      on.click={on.remove()}
    >
      <Icon name={icons.trash_2}/>
    </button>
  </li>
}
