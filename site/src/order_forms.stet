// The fields for an order's details, and the dialog that edits them.
import editing { Draft }
import time
import widgets/dialog
import ../../share/dates { DateStyle }
import ../../src/orders { Details }
import ../../src/studio { Overview }
import ./layout { Input }

const example_day = time.Date { year: 2026, month: 3, day: 25 }

pub view DetailsFields(edit details: Draft<Details>, is_locked: Bool = false) {
  <Input label="Order name" hint="Only painters see this." value={edit @details.name} required/>
  <Input
    label="Message to the relatives"
    hint="Say which plate this is. Leave out names and dates, or they may both copy yours."
    placeholder="For the baby who was born last month"
    value={edit @details.message}
    required
  />
  <div class="pair">
    <Input label="Firing day (optional)" type="date" value={edit @details.firing_day}/>
    <div>
      <label>
        "Date style on the plate"
        <select value={edit @details.date_style} disabled={is_locked}>
          for style in DateStyle.all {
            <option value={style.name}>{dates.written(example_day, style)}</option>
          }
        </select>
      </label>
      <small class="hint">"Any time, weight or length follows it."</small>
    </div>
  </div>
}

pub view OrderEditor(plate: Overview, on.close) {
  var draft = Draft.of(plate.details)

  <dialog.Dialog aria-label="Edit the order" on.close={on.close()}>
    <form
      edits={edit @draft}
      key={plate.id}
      on.submit={
        await Server.orders.change(plate.id, form)
        await on.close()
      }
    >
      <h2>"Edit the order"</h2>
      <DetailsFields details={edit @draft} is_locked={plate.status == :locked}/>
      <footer>
        <button type="button" on.click={on.close()}>"Cancel"</button>
        <button class="primary">"Save"</button>
      </footer>
    </form>
  </dialog.Dialog>
}
