// The study that's on the page, and what follows from it.
import ./catalog/glasses
import ./examples
import ./rules/screening
import ./study { Study }

pub var study = examples.microdisplay()

pub live demands = @study.demands()
pub live findings = screening.screen(glasses.all, @demands)

pub fn change(make_change: fn(edit Study)) { make_change(edit @study) }
