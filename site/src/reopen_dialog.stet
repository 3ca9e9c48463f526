// Asks why an agreed line should be typed again.
import widgets/dialog
import ../../src/reopening { Reason }

pub view ReopenButton(line: Str, on.click) {
  <button type="button" class="ghost small end" aria-label="Reopen {line}" on.click={on.click()}>
    "Reopen"
  </button>
}

pub view ReopenDialog(line: Str, on.reopen: Reason, on.close) {
  fn reopen(reason: Reason) { await on.reopen(reason) }

  <dialog.Dialog aria-label="Reopen a line" on.close={on.close()}>
    <form
      on.submit={
        await reopen(form)
        form.reset()
        await on.close()
      }
    >
      <h2>"Reopen “{line}”?"</h2>
      <p>
        "Both relatives will type this line again, and the plate can't be locked until they agree."
      </p>
      <div><label>"What's the doubt?" <textarea name="reason" required></textarea></label></div>
      <footer>
        <button type="button" on.click={on.close()}>"Leave it"</button>
        <button class="primary">"Reopen this line"</button>
      </footer>
    </form>
  </dialog.Dialog>
}
