// The dialog in which a material of mine is added or edited. typing.stet checks and saves it.
import widgets/dialog
import widgets/toasts
import ../materials { MyGlass, MyPartner, Refusal }
import ../rules/curve { Curve }
import ../rules/glass { Glass }
import ../rules/pasted
import ../state
import ../subject { Subject }
import ../typing { Typing, Unreadable }
import ./glass_sheet
import ./material_fields { MaterialFields }

data Opening { subject: Subject, typing: Typing }

var opened: Opening? = none

pub fn add(subject: Subject, typing: Typing = Typing {}) {
  if subject.count_in(state.mine) == subject.most() { return toasts.show(no_room(subject)) }
  glass_sheet.close()
  @opened = Opening { subject, typing }
}

fn no_room(subject: Subject) -> Text {
  "You can have {subject.most()} {subject.plural()} of your own. Remove one first."
}

pub fn copy_glass(glass: Glass) {
  add(:glass(none), typing: Typing { ..Typing.of_glass(glass), name: "" })
}

pub fn edit_glass(glass: MyGlass) {
  glass_sheet.close()
  @opened = Opening { subject: :glass(glass), typing: Typing.of_glass(glass.glass()) }
}

pub fn copy_partner(curve: Curve) {
  add(:partner(none), typing: Typing { readings: pasted.written(curve) })
}

pub fn edit_partner(partner: MyPartner) {
  typing = Typing { name: partner.name, readings: pasted.written(partner.curve) }
  @opened = Opening { subject: :partner(partner), typing }
}

pub view MaterialForm() {
  if @opened is some(opening) { <Form opening={opening}/> }
}

view Form(opening: Opening) {
  var typing = copy opening.typing
  var subject = copy opening.subject
  var has_tried = false
  var refusal = ""

  live title = @subject.original_name().map(name => "Edit {name}") else "Add a {@subject.noun()}"
  live parsed = @typing.parse()
  live problems = if @has_tried { @parsed.problems(@subject, state.mine) } else { [] }

  fn save() {
    saved = state.change_mine(it => @parsed.save(@subject, edit it)) catch why {
      (@has_tried, @refusal) = (true, "")
      match why {
        Unreadable(_) | Refusal(:name_taken) => focus_first_problem()
        Refusal(:too_many) => @refusal = no_room(@subject)
        Refusal(:outdated) => start_as_new()
      }

      return
    }

    name = saved else return
    if @subject is :glass(_) { glass_sheet.open(name) }
    @opened = none
  }

  fn focus_first_problem() {
    material_fields.focus(@problems.first()?.field else panic("a field has a problem"))
  }

  fn start_as_new() {
    @refusal = "Another tab has changed, renamed or removed it. Save again to add it as a new one."
    (@subject, @has_tried) = (@subject.as_new(), false)
  }

  // A stray click outside this kind of dialog doesn't throw away what's been typed.
  <dialog.AlertDialog
    role="dialog"
    class="material-form"
    aria-label={@title}
    on.close={@opened = none}
  >
    <form on.submit={save()}>
      <h2>{@title}</h2>
      <MaterialFields subject={@subject} typing={edit @typing} problems={@problems}/>
      if not @refusal.is_empty() { <p class="problem" role="alert">{@refusal}</p> }
      <footer>
        <button type="button" on.click={@opened = none}>"Cancel"</button>
        <button class="primary">"Save"</button>
      </footer>
    </form>
  </dialog.AlertDialog>
}
