// The frame of a dialog that edits part of the plan: its title, its one alert and its buttons.
import widgets/dialog { Dialog }
import ./number_field

pub type Severity = danger | warning
pub data Alert { text: Text, severity: Severity = :danger }

// `is_stale` says that another tab has changed the `subject`, which then can't be saved. `alert` is
// the form's own, and shows only if nothing here comes before it.
pub view FormDialog(
  title: Str,
  subject: Str,
  is_stale: Bool,
  alert: Alert?,
  children: view(),
  more_buttons: view(),
  on.save,
  on.close,
  ...form,
) {
  live first_alert: Alert? = if is_stale {
    Alert { text: "{subject} has been changed in another tab. Cancel, and open it again." }
  } else if number_field.refusal is some(text) {
    Alert { text }
  } else {
    alert
  }

  // The last dialog may have been closed on a refusal.
  task start_afresh { number_field.forget_refusal() }

  <Dialog aria-labelledby="form-title" on.close={on.close()}>
    <form ... on.submit={if not is_stale { on.save() }} on.input={number_field.forget_refusal()}>
      <h2 id="form-title">{title}</h2>
      children()
      if @first_alert is some(shown) {
        <p class="alert {shown.severity.name}" role="alert">{shown.text}</p>
      }
      <footer>
        more_buttons()
        <button type="button" on.click={on.close()}>"Cancel"</button>
        <button class="primary">"Save"</button>
      </footer>
    </form>
  </Dialog>
}
