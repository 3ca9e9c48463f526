// Where a painter names the extra lines that she wants, for a new plate or an open one.
import calls
import editing { Draft }
import icons { Icon }
import widgets/dialog
import widgets/toasts
import ../../share/inscription { Field, Kind, max_extra_lines }
import ../../share/occasions { Occasion }
import ../../src/choosing { NewLine }
import ../../src/studio { Overview }
import ./layout { Input }

const for_a_birth: List<NewLine> = [
  NewLine { label: "Time of birth", kind: :time },
  NewLine { label: "Weight", kind: :weight },
  NewLine { label: "Length", kind: :length },
  NewLine { label: "Parents", kind: :words },
]

// `present` has the lines that the plate has already.
pub view NewLinesFields(
  occasion: Occasion,
  present: List<Field>,
  edit lines: Draft<List<NewLine>>,
) {
  live is_full = present.count(field => field is :extra(_)) + @lines.size >= max_extra_lines
  live taken =
    present.map(field => inscription.label(occasion, field)) + @lines.map(line => line.label.text())

  <p class="hint">
    "A label isn't painted, but both relatives see it. Keep spellings out of it, or they may both copy yours."
  </p>
  for i, _ in @lines key i {
    <div class="new-line">
      <Input
        label="Label"
        aria-label="Label {i + 1}"
        value={edit @lines[i].label}
        required
        autocomplete="off"
      />
      <label>
        "Kind"
        <select aria-label="Kind {i + 1}" value={edit @lines[i].kind}>
          for kind in Kind.all { <option value={kind.name}>{kind.title}</option> }
        </select>
      </label>
      <button
        type="button"
        class="ghost icon"
        aria-label="Leave out line {i + 1}"
        on.click={_ = @lines.remove(i)}
      >
        <Icon name={icons.x}/>
      </button>
    </div>
  }
  <div class="row">
    for line in for_a_birth key line.label {
      if occasion != :birth { continue }
      <button
        type="button"
        class="small"
        disabled={@is_full or @taken.any(it => it.trim().equals_no_case_ascii(line.label))}
        on.click={@lines.add().set(line)}
      >
        <Icon name={icons.plus}/>{line.label}
      </button>
    }
    <button type="button" class="small" disabled={@is_full} on.click={_ = @lines.add()}>
      <Icon name={icons.plus}/>"A line of your own"
    </button>
  </div>
  if @is_full {
    <small class="hint">"A plate can have up to {max_extra_lines} extra lines."</small>
  }
}

pub view AddLinesDialog(plate: Overview, on.close) {
  var draft = Draft<List<NewLine>>.blank()
  live decision = calls.deciding_on(plate.revision)

  <dialog.Dialog aria-label="Add lines" on.close={on.close()}>
    <form
      edits={edit @draft}
      key={plate.id}
      on.submit={
        await Server.choosing.add(plate.id, @decision.seen, form)
        form.reset()
        toasts.show("Both relatives are asked to fill them in.", kind: :success)
        await on.close()
      }
    >
      <h2>"Add lines"</h2>
      <NewLinesFields
        occasion={plate.occasion}
        present={plate.lines.map(line => line.field)}
        lines={edit @draft}
      />
      <footer>
        <button type="button" on.click={on.close()}>"Cancel"</button>
        <button class="primary">"Add to the plate"</button>
      </footer>
    </form>
  </dialog.Dialog>
}
