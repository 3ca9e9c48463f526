// Where a painter starts a plate, and names the two relatives who will spell it.
import router
import widgets/toasts
import ../../share/occasions { Occasion }
import ../../src/orders
import ./layout { Input, Shell }

view NewPlateScreen() at "/new" in Shell {
  <title>"New plate"</title>
  <main class="flow narrow">
    <h1>"New plate"</h1>
    // allow(unchecked-edit): it only adds a plate, and suggests an occasion.
    <form
      on.submit={
        id = await Server.orders.start(form)
        form.reset()
        toasts.show("Both relatives will get an email.", kind: :success)
        router.push("/plates/{id}")
      }
    >
      <fieldset class="row">
        <legend>"Occasion"</legend>
        for occasion in Occasion.all {
          <label>
            <input type="radio" name="occasion" value={occasion.name} checked={occasion == :birth}/>
            {occasion.title}
          </label>
        }
      </fieldset>
      <Input label="Order name" hint="Only painters see this." name="order.name" required/>
      <Input
        label="Message to the relatives"
        hint="Say which plate this is without spelling any name or date, or they may both copy it."
        placeholder="For the baby who was born last month"
        name="order.message"
        required
      />
      <Input label="Firing day (optional)" name="order.firing_day" type="date"/>
      <h2>"Two people who know the family"</h2>
      <fieldset class="pair">
        <Input label="First relative's name" name="first.name" required autocomplete="off"/>
        <Input label="First relative's email" name="first.email" type="email" required/>
        <Input label="Second relative's name" name="second.name" required autocomplete="off"/>
        <Input label="Second relative's email" name="second.email" type="email" required/>
      </fieldset>
      <footer>
        <button type="button" on.click={router.push("/")}>"Cancel"</button>
        <button class="primary">"Ask them both"</button>
      </footer>
    </form>
  </main>
}
