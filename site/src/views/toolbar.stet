// The commands that apply to the whole study.
import browser
import icons { Icon }
import widgets/menus
import ../examples { Example }
import ../report
import ../state

fn download() {
  text = report.as_csv(state.study, state.findings)
  Files.download(File([text], "glasses-for-{state.study.partner.name}.csv"))
}

pub view Toolbar() {
  <div class="toolbar">
    <button
      class="ghost icon"
      aria-label="Undo"
      data-tip="Undo"
      disabled={not state.can_undo}
      on.click={state.undo_change()}
    >
      <Icon name={icons.undo_2}/>
    </button>
    <button
      class="ghost icon"
      aria-label="Redo"
      data-tip="Redo"
      disabled={not state.can_redo}
      on.click={state.redo_change()}
    >
      <Icon name={icons.redo_2}/>
    </button>
    <menus.Menu>
      view label() { "Examples" <Icon name={icons.chevron_down}/> }
      for example in Example.all {
        <menus.MenuItem on.click={state.change(study => study = example.study())}>
          {example.label}
        </menus.MenuItem>
      }
    </menus.Menu>
    <button on.click={download()}><Icon name={icons.download}/>"Download CSV"</button>
  </div>
}
