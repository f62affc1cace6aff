// A button for a step that needs a reason, which it asks for in a dialog.
import widgets/dialog
import ../../src/repair { Prose }

pub view ReasonButton(
  label: Str,
  question: Str,
  detail: Str,
  accept: Str,
  on.send: Prose,
  ...button,
) {
  var is_asking = false

  <button type="button" on.click={@is_asking = true} ...>{label}</button>
  if @is_asking {
    <dialog.AlertDialog aria-label="{question}" on.close={@is_asking = false}>
      <form
        on.submit={
          await on.send(form)
          @is_asking = false
        }
      >
        <h2>{question}</h2>
        <p class="muted">{detail}</p>
        <div><label>"Reason" <textarea name="value" required autofocus></textarea></label></div>
        <footer>
          <button type="button" on.click={@is_asking = false}>"Cancel"</button>
          <button class="primary">{accept}</button>
        </footer>
      </form>
    </dialog.AlertDialog>
  }
}
