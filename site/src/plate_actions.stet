// The painter's buttons for a whole plate.
import icons { Icon }
import widgets/dialog
import widgets/menus
import ../../src/stages
import ../../src/studio { Overview }
import ./order_forms { OrderEditor }

pub view PlateActions(plate: Overview) {
  var is_editing = false

  fn mark_fired() {
    if await dialog.confirm(
      "Has this plate been fired?",
      accept: "It's fired",
      decline: "Not yet",
    ) {
      await Server.stages.mark_fired(plate.id)
    }
  }

  fn cancel() {
    is_sure = await dialog.confirm(
      "Cancel “{plate.details.name}”?",
      detail: "This can't be undone. To paint it after all, you'd start a new plate.",
      accept: "Cancel the plate",
      decline: "Keep it",
      is_destructive: true,
    )

    if is_sure { await Server.stages.cancel(plate.id) }
  }

  <div class="row">
    if plate.status == :locked {
      <button on.click={await mark_fired()}>"Mark as fired"</button>
    }
    if plate.status is :agreed | :locked | :fired {
      <a class="button primary" href="/plates/{plate.id}/sheet">
        if plate.status == :agreed { "Read and lock" } else { "Painter's sheet" }
      </a>
    }
    if plate.status is not :fired | :canceled {
      <menus.Menu class="icon" aria-label="More">
        view label() { <Icon name={icons.ellipsis}/> }
        <menus.MenuItem on.click={@is_editing = true}>"Edit the order"</menus.MenuItem>
        <menus.MenuItem on.click={await cancel()}>"Cancel this plate"</menus.MenuItem>
      </menus.Menu>
    }
  </div>
  if @is_editing {
    <OrderEditor plate={plate} on.close={@is_editing = false}/>
  }
}
