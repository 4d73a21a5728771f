// A field for a whole number, which says what's allowed when it stops its form from being sent.

// A field that's tied to a var doesn't show the message on the var's type, so these stand in.
pub table Range | message: Str {
  machines      | "Enter 1 to 64 machines."
  gigabytes     | "Enter 1 to 1,000,000 whole gigabytes."
  frames        | "Enter 1 to 9,999 frames."
  frame_count   | "Enter 0 to 9,999 frames."
  frame_minutes | "Enter 1 to 600 whole minutes."
}

// The first field of a form whose number won't do.
pub data Misfit { id: Text, range: Range }

// A form's fields share one `misfit`, which the form shows, and clears at any input.
pub view NumberField(id: HtmlName, range: Range, edit misfit: Misfit?, ...input) {
  fn refuse(event: BasicEvent) {
    // The browser's own bubble would say only "This isn't valid."
    event.prevent_default()
    first = @misfit else Misfit { id: "{id}", range }
    Window.focus(first.id)
    @misfit = first
  }

  <input ... id={id} inputmode="numeric" on.invalid={refuse(event)}/>
}
