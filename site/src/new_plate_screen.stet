// Where a painter starts a plate, and names the two relatives who will spell it.
import editing { Draft }
import router
import widgets/toasts
import ../../share/inscription { original_fields }
import ../../share/occasions { Occasion }
import ../../src/account
import ../../src/asking { Contact }
import ../../src/orders { NewPlate }
import ./layout { Input, Shell }
import ./new_lines { NewLinesFields }
import ./order_forms { DetailsFields }
import ./plate_picture { PlatePicture, Sketched }

view NewPlateScreen() at "/new" in Shell {
  live is_painter = await Server.account.is_painter()

  <title>"New plate"</title>
  <main class="flow">
    <h1>"New plate"</h1>
    if @is_painter { <NewPlateForm/> } else { <p>"Only a painter can start a plate."</p> }
  </main>
}

view NewPlateForm() {
  var draft = Draft<NewPlate>.blank()

  <div class="bench">
    <form
      class="card"
      edits={edit @draft}
      key={1}
      on.submit={
        id = await Server.orders.start(form)
        form.reset()
        toasts.show("Both relatives will get an email.", kind: :success)
        router.push("/plates/{id}")
      }
    >
      <fieldset class="row">
        <legend>"Occasion"</legend>
        for occasion in Occasion.all {
          <label>
            <input type="radio" value={occasion.name} checked={edit @draft.occasion}/>
            {occasion.title}
          </label>
        }
      </fieldset>
      <DetailsFields details={edit @draft.details}/>
      <h2>"Extra lines (optional)"</h2>
      <NewLinesFields
        occasion={@draft.occasion.value() else :birth}
        present={original_fields}
        lines={edit @draft.lines}
      />
      <h2>"Two people who know the family"</h2>
      <ContactFields who="First relative" contact={edit @draft.first}/>
      <ContactFields who="Second relative" contact={edit @draft.second}/>
      <footer>
        <button type="button" on.click={router.push("/")}>"Cancel"</button>
        <button class="primary">"Ask them both"</button>
      </footer>
    </form>
    <figure>
      <PlatePicture
        occasion={@draft.occasion.value() else :birth}
        lettering={original_fields.map(field => Sketched { field, text: none })}
      />
      <figcaption>
        "You don't type the lettering. The two relatives do, each by themselves."
      </figcaption>
    </figure>
  </div>
}

view ContactFields(who: Str, edit contact: Draft<Contact>) {
  <fieldset class="pair" aria-label={who}>
    <Input label="{who}'s name" value={edit @contact.name} required autocomplete="off"/>
    <Input label="{who}'s email" type="email" value={edit @contact.email} required/>
  </fieldset>
}
