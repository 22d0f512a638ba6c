// Studies to start from.
import ./rules/process { Process }
import ./study { Study }

pub fn microdisplay() -> Study {
  process = Process.of(
    [("Anneal", 520), ("Anodic bond", 380), ("Cool", 20), ("Reflow", 260), ("Cold test", -40)],
    1,
  ) else panic("the example has a bonding step")
  Study { partner: :silicon, process, tolerance: 200 }
}
