// A field for a whole number, which says what's allowed when it stops its form from being sent.
import ../rules/farm { max_gigabytes, max_machines }
import ../rules/shot { max_frame_minutes, max_frames }

// There's a row for each type of number. A field that's tied to a var wouldn't show a message on
// the var's type, so the ranges are worded only here.
pub table Range | least: Int | most: Int         | unit: Str {
  machines      | 1          | max_machines      | "machines"
  gigabytes     | 1          | max_gigabytes     | "whole gigabytes"
  frames        | 1          | max_frames        | "frames"
  frame_count   | 0          | max_frames        | "frames"
  frame_minutes | 1          | max_frame_minutes | "whole minutes"
}

fn Range.message(self) -> Text { "Enter {@least} to {@most.with_commas()} {@unit}." }

// The first field whose number won't do. Only one dialog is open at a time, so all fields share it.
var misfit: Misfit? = none

data Misfit { id: Text, range: Range }

// What the dialog has to say about it.
pub live refusal = @misfit.map(it => it.range.message())

pub fn forget_refusal() { @misfit = none }

pub view NumberField(id: HtmlName, label: Str, range: Range, ...input) {
  fn refuse(event: BasicEvent) {
    // The browser's own bubble would say only "This isn't valid."
    event.prevent_default()
    first = @misfit else Misfit { id: "{id}", range }
    Window.focus(first.id)
    @misfit = first
  }

  <label>{label} <input ... id={id} inputmode="numeric" on.invalid={refuse(event)}/></label>
}
