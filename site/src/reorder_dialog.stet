// Where a painter puts a plate's lines in order. All her moves are saved as one change.
import calls
import extra/sortable { Sortable }
import widgets/dialog
import ../../share/inscription
import ../../src/choosing
import ../../src/studio { Overview }

pub view ReorderDialog(plate: Overview, on.close) {
  live saved = plate.lines.map(line => line.field)
  live decision = calls.deciding_on(plate.revision)
  var fields = @saved

  // She starts again from what another painter has added, removed or moved.
  task follow {
    restart on @saved

    @fields = @saved
  }

  <dialog.Dialog aria-label="Reorder the lines" on.close={on.close()}>
    <form
      on.submit={
        await Server.choosing.reorder(plate.id, @decision.seen, @fields)
        await on.close()
      }
    >
      <h2>"Reorder the lines"</h2>
      <p>"Drag each line to its place, or tap its handle and then the place. No answer is lost."</p>
      <Sortable
        items={@fields}
        id={field => field}
        name={field => inscription.label(plate.occasion, field)}
        label="Lines"
        on.move={value.apply(edit @fields, field => field)}
      >
        view row(field) {
          <span class="label">{inscription.label(plate.occasion, field)}</span>
        }
      </Sortable>
      <footer>
        <button type="button" on.click={on.close()}>"Cancel"</button>
        <button class="primary">"Save this order"</button>
      </footer>
    </form>
  </dialog.Dialog>
}
