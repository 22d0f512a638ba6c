// All that's known about one glass, in a dialog.
import icons { Icon }
import widgets/dialog
import ../rules/curve { Span, max_celsius, min_celsius, quoted_span }
import ../rules/glass { Glass, Ingredient }
import ../rules/mismatch { Peak }
import ../rules/screening { Finding }
import ../state
import ../words
import ./material_form
import ./mean_expansion { Mean }
import ./pin_button { PinButton }

var opened: Text? = none

pub fn open(name: Str) { @opened = name }

pub fn close() { @opened = none }

// Otherwise the sheet of a glass that another tab has removed would come back with the glass.
task close_once_gone {
  run while @opened is some(name) and not state.mine.has_glass(name)

  close()
}

pub view GlassSheet() {
  finding = state.findings.first_where(it => it.glass.name == @opened) else return
  (glass, outcome) = (finding.glass, finding.verdict.outcome())
  is_mine = state.mine.is_my_glass(glass.name)

  <dialog.Dialog class="glass-sheet" aria-label={glass.name} on.close={close()}>
    <header>
      <hgroup>
        <h2>{glass.name}</h2>
        <p>
          {if is_mine { glass.family } else { "{glass.family} glass" }}
        </p>
      </hgroup>
      <PinButton name={glass.name}/>
      <button class="ghost icon small" aria-label="Close" autofocus on.click={close()}>
        <Icon name={icons.x}/>
      </button>
    </header>
    <p class="verdict {outcome.name}">
      <strong class="outcome">"{outcome.label}. "</strong>
      {words.reason(finding, state.workspace)}
    </p>
    <Figures finding={finding}/>
    <h3>"Temperatures"</h3>
    <Ranges glass={glass}/>
    if not glass.composition.is_empty() {
      <h3>"Composition by weight"</h3>
      <Composition parts={glass.composition}/>
    }
    <footer>
      <button class="small" on.click={material_form.copy_glass(glass)}>"Copy"</button>
      if state.mine.glasses.first_where(it => it.name == glass.name) is some(mine) {
        <button class="small" on.click={material_form.edit_glass(mine)}>"Edit"</button>
      }
    </footer>
  </dialog.Dialog>
}

view Figures(finding: Finding) {
  <dl class="figures">
    <div>
      <dt>"Worst mismatch"</dt>
      if words.figure(finding.verdict) is some((size, strain)) {
        <dd>{size}</dd>
        <dd class="hint">{strain}</dd>

        // Any other glass has its greatest stretch just below.
        if finding.verdict is :unmeasured(_)
            and words.also_stretched(finding.verdict) is some(note) {
          <dd class="hint">{note}</dd>
        }
      } else {
        <dd>"—"</dd>
      }
    </div>
    if finding.verdict.peaks() is some(peaks) {
      <Greatest label="Greatest stretch" peak={peaks.stretch()} if_none="Never stretched"/>
      <Greatest label="Greatest squeeze" peak={peaks.squeeze()} if_none="Never squeezed"/>
    }
    <div class="starts-row"><dt>"Density"</dt><dd>{words.density(finding.glass.density)}</dd></div>
    <div><dt>"Stiffness"</dt><dd>{words.stiffness(finding.glass.stiffness)}</dd></div>
    <div>
      <dt>"Mean expansion"</dt>
      if finding.glass.curve.mean_expansion() is some(mean) {
        <dd><Mean mean={mean}/></dd>
        <dd class="hint">{words.range(quoted_span)}</dd>
      } else {
        <dd>"—"</dd>
        <dd class="hint">{words.why_no_mean}</dd>
      }
    </div>
  </dl>
}

view Greatest(label: Str, peak: Peak?, if_none: Str) {
  <div>
    <dt>{label}</dt>
    if peak is some(greatest) {
      <dd>{words.ppm(greatest.size())}</dd>
      <dd class="hint">"at {words.degrees(greatest.celsius)}"</dd>
    } else {
      <dd>{if_none}</dd>
    }
  </div>
}

// Each of the glass's ranges is drawn just above what the process asks of it.
view Ranges(glass: Glass) {
  process = state.study.process
  (measured, needed, hottest) =
    (glass.curve.measured(), process.bonded_span(), process.hottest().celsius)
  scale = up_to(max(max_celsius, glass.softens_at))

  <dl class="ranges">
    <RangeBar label="Measured" span={measured} scale={scale} text={words.range(measured)}/>
    <RangeBar
      label="Once bonded"
      span={needed}
      scale={scale}
      text={words.range(needed)}
      is_process
    />
    <RangeBar
      label="Stays hard"
      span={up_to(glass.softens_at)}
      scale={scale}
      text="below {words.degrees(glass.softens_at)}"
    />
    <RangeBar
      label="Heated"
      span={up_to(hottest)}
      scale={scale}
      text="up to {words.degrees(hottest)}"
      is_process
    />
  </dl>
}

fn up_to(celsius: Int) -> Span { Span { low: min_celsius, high: celsius } }

view RangeBar(label: Str, span: Span, scale: Span, text: Str, is_process: Bool = false) {
  <div class.of-process={is_process}>
    <dt>{label}</dt>
    <dd class="track">
      <span
        style.margin-left="{percent_of(scale, span.low - scale.low)}%"
        style.width="{percent_of(scale, span.high - span.low)}%"
      ></span>
    </dd>
    <dd>{text}</dd>
  </div>
}

fn percent_of(scale: Span, degrees: Int) -> F64 { F64(degrees * 100) / F64(scale.high - scale.low) }

view Composition(parts: [Ingredient]) {
  <div class="recipe" aria-hidden="true">
    for i, part in parts key i { <span data-part={i} style.width="{part.percent}%"></span> }
  </div>
  <ul class="ingredients">
    for i, part in parts key i {
      if part.percent > 0 { <li data-part={i}>"{part.name} {part.percent}%"</li> }
    }
  </ul>
}
