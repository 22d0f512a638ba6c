// The list of my materials.
import icons { Icon }
import widgets/menus
import widgets/toasts
import ../catalog/partners { Partner }
import ../rules/curve { Curve }
import ../state
import ../subject { Subject }
import ../words
import ./material_form

pub view MyMaterials() {
  <section class="panel my-materials" aria-labelledby="materials-title">
    <header>
      <h2 id="materials-title">"My materials"</h2>
      <p>"They're saved in this browser."</p>
    </header>
    if state.are_mine_unreadable {
      <p class="caution" role="status">"The materials that were saved here can't be read."</p>
    }
    <MyGlasses/>
    <MyPartners/>
  </section>
}

view MyGlasses() {
  <div class="my-glasses">
    <Heading subject={:glass(none)} title="Glasses"/>
    <ul tabindex="-1">
      for mine in state.mine.glasses {
        <Material
          name={mine.name}
          curve={mine.curve}
          on.copy={material_form.copy_glass(mine.glass())}
          on.edit={material_form.edit_glass(mine)}
          on.remove={state.change_mine(it => it.remove_glass(mine.name))}
        />
      }
    </ul>
    <p class="hint">"To measure one of the catalog's further, open its sheet and copy it."</p>
  </div>
}

view MyPartners() {
  <div class="my-partners">
    <Heading subject={:partner(none)} title="Partners">
      <menus.Menu class="small">
        view label() { "Copy a partner" <Icon name={icons.chevron_down}/> }
        for partner in Partner.all {
          <menus.MenuItem on.click={material_form.copy_partner(partner.curve())}>
            {partner.label}
          </menus.MenuItem>
        }
      </menus.Menu>
    </Heading>
    <ul tabindex="-1">
      for mine in state.mine.partners {
        <Material
          name={mine.name}
          curve={mine.curve}
          on.copy={material_form.copy_partner(mine.curve)}
          on.edit={material_form.edit_partner(mine)}
          on.remove={remove_partner(mine.name)}
        />
      }
    </ul>
  </div>
}

fn remove_partner(name: Str) {
  state.change_mine(it => {
    if not it.remove_partner(name) {
      toasts.show("{name} is the chosen partner, so it can't be removed. Choose another first.")
    }
  })
}

view Heading(subject: Subject, title: Str, children: view()) {
  <header>
    <h3>"{title} " <small>"{subject.count_in(state.mine)} of {subject.most()}"</small></h3>
    children()
    <button class="small" on.click={material_form.add(subject)}>
      <Icon name={icons.plus}/>"Add a {subject.noun()}"
    </button>
  </header>
}

view Material(name: Str, curve: Curve, on.copy, on.edit, on.remove) {
  <li>
    <div class="two-lines">
      <strong>{name}</strong>
      <small>{words.readings(curve.readings.size, curve.measured())}</small>
    </div>
    <button class="ghost icon small" aria-label="Copy {name}" data-tip="Copy" on.click={on.copy()}>
      <Icon name={icons.copy_plus}/>
    </button>
    <button class="ghost icon small" aria-label="Edit {name}" data-tip="Edit" on.click={on.edit()}>
      <Icon name={icons.pencil}/>
    </button>
    <button
      class="ghost icon small"
      aria-label="Remove {name}"
      data-tip="Remove"
      on.click={on.remove()}
    >
      <Icon name={icons.trash_2}/>
    </button>
  </li>
}
