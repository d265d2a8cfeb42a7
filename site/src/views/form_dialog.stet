// The frame that the forms share. A click outside doesn't close it, so a slip loses no typing.
import widgets/dialog
import ../dialogs

pub const out_of_date = "This has been changed in another tab. Cancel, and open it again."

pub view FormDialog(
  title: Str,
  accept: Str,
  edit problem: Text,
  on.submit,
  children: view(),
  is_wide: Bool = false,
) {
  fn submit() {
    if dialogs.is_out_of_date { @problem = out_of_date } else { on.submit() }
  }

  <dialog.AlertDialog
    aria-label={title}
    class="form-dialog"
    class.wide={is_wide}
    on.close={dialogs.close()}
  >
    <form on.submit={submit()} on.input={@problem = ""}>
      <h2>{title}</h2>
      children()
      <footer>
        if not @problem.is_empty() { <p class="problem" role="alert">{@problem}</p> }
        <button type="button" on.click={dialogs.close()}>"Cancel"</button>
        <button class="primary">{accept}</button>
      </footer>
    </form>
  </dialog.AlertDialog>
}
