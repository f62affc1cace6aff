// A button for a step that needs a reason, which it asks for in a dialog.
import widgets/dialog
import ../../src/repair { Prose }

pub view ReasonButton(
  label: Str,
  question: Str,
  detail: Str,
  accept: Str,
  on.send: Prose,
  ...button,
) {
  var is_asking = false

  <button type="button" on.click={@is_asking = true} ...>{label}</button>
  if @is_asking {
    <StepDialog
      question={question}
      detail={detail}
      accept={accept}
      on.cancel={@is_asking = false}
      on.submit={
        // allow(unchecked-edit): Its one field starts blank, and replaces nothing.
        await on.send(form)
        @is_asking = false
      }
    >
      <div><label>"Reason" <textarea name="value" required autofocus></textarea></label></div>
    </StepDialog>
  }
}

// Asks before a step is taken. Its children are the form's fields.
pub view StepDialog(question: Str, detail: Str, accept: Str, children: view(), on.cancel, ...form) {
  <dialog.AlertDialog aria-label="{question}" on.close={on.cancel()}>
    <form ...>
      <h2>{question}</h2>
      <p class="muted">{detail}</p>
      children()
      <footer>
        <button type="button" on.click={on.cancel()}>"Cancel"</button>
        <button class="primary">{accept}</button>
      </footer>
    </form>
  </dialog.AlertDialog>
}
