// The commands that apply to the whole study.
import browser
import icons { Icon }
import widgets/dialog
import widgets/menus
import ../drags { WaitingButton }
import ../examples { Example }
import ../report
import ../state

fn download() {
  text = report.as_csv(state.workspace, state.findings)
  Files.download(File([text], report.file_name(state.study)))
}

// There's one saved study for all tabs, and Undo doesn't outlast a reload. So this asks first,
// unless there's only another example to lose.
action open_example(example: Example) {
  skip if running

  if Example.all.all(other => other.study() != state.study) {
    is_agreed = await dialog.confirm(
      "Replace your study with this example?",
      detail: "Undo can bring yours back only in this tab, until it's closed or reloaded.",
      accept: "Replace it",
      decline: "Keep my study",
      is_destructive: true,
    )
    if not is_agreed { return }
  }

  state.change(study => study = example.study())
}

pub view Toolbar() {
  <div class="toolbar">
    <HistoryButton label="Undo" disabled={not state.can_undo} on.press={state.undo_change()}>
      <Icon name={icons.undo_2}/>
    </HistoryButton>
    <HistoryButton label="Redo" disabled={not state.can_redo} on.press={state.redo_change()}>
      <Icon name={icons.redo_2}/>
    </HistoryButton>
    <menus.Menu>
      view label() { "Examples" <Icon name={icons.chevron_down}/> }
      for example in Example.all {
        <menus.MenuItem on.click={open_example(example)}>{example.label}</menus.MenuItem>
      }
    </menus.Menu>
    <button on.click={download()}><Icon name={icons.download}/>"Download CSV"</button>
  </div>
}

view HistoryButton(label: Str, disabled: Bool, children: view(), on.press) {
  <WaitingButton
    class="ghost icon"
    aria-label={label}
    data-tip={label}
    disabled={disabled}
    on.press={on.press()}
  >
    children()
  </WaitingButton>
}
