// The two relatives who spell a plate, as the painter sees them.
import avatar { Avatar }
import calls
import widgets/dialog
import widgets/toasts
import ../../src/asking { Account, Contact }
import ../../src/progress { Speller }
import ../../src/replacing
import ../../src/studio { Overview }
import ./layout { Input }
import ./status { is_open }

pub view Spellers(plate: Overview, accounts: List<Account>) {
  <div class="pair spellers">
    for speller in [copy plate.first, copy plate.second] key speller.id {
      <SpellerCard
        plate={plate}
        speller={speller}
        account={accounts.first_where(it => it.id == speller.id)}
      />
    }
  </div>
}

view SpellerCard(plate: Overview, speller: Speller, account: Account?) {
  var is_replacing = false

  fn remind() {
    await Server.asking.remind(plate.id, speller.id)
    toasts.show("{speller.name} will get an email.", kind: :success)
  }

  <div class="card">
    <Avatar name={speller.name}/>
    <div>
      <h2>{speller.name}</h2>
      if account is some(found) { <small class="email muted">{found.email}</small> }
      if is_open(plate.status) {
        <Presence speller={speller} account={account}/>
        <div class="row">
          if speller.is_awaited {
            <button class="small" aria-label="Remind {speller.name}" on.click={await remind()}>
              "Remind"
            </button>
          }
          <button class="small" aria-label="Replace {speller.name}" on.click={@is_replacing = true}>
            "Replace"
          </button>
        </div>
      }
    </div>
  </div>
  if @is_replacing {
    <ReplaceDialog plate={plate} leaver={speller} on.close={@is_replacing = false}/>
  }
}

view Presence(speller: Speller, account: Account?) {
  if not speller.is_awaited {
    <p class="status success">"Has answered"</p>
  } else if account?.is_disabled == true {
    <p class="status danger">"Their account is disabled"</p>
  } else if account?.is_invited == true {
    <p class="status warning">"Hasn't signed in yet"</p>
  } else {
    <p class="status warning">"Still to answer"</p>
  }
}

view ReplaceDialog(plate: Overview, leaver: Speller, on.close) {
  // If answers are compared while this is open, the painter is told before they're thrown away.
  live decision = calls.deciding_on(plate.revision)

  <dialog.Dialog aria-label="Ask someone else" on.close={on.close()}>
    <form
      on.submit={
        await Server.replacing.replace(plate.id, @decision.seen, leaver.id, form)
        form.reset()
        toasts.show("They'll get an email.", kind: :success)
      }
    >
      <h2>"Ask someone in place of {leaver.name}"</h2>
      if plate.lines.all(line => line.verdict == :blank) {
        <p>"Anything that {leaver.name} has sent will be discarded."</p>
      } else {
        <p class="alert warning">
          "Every line starts over, even the agreed ones, since the newcomer hasn't typed them."
        </p>
      }
      <Input label="Their name" name="name" required autocomplete="off"/>
      <Input label="Their email" name="email" type="email" required autocomplete="off"/>
      <footer>
        <button type="button" on.click={on.close()}>"Cancel"</button>
        <button class="primary">"Ask them"</button>
      </footer>
    </form>
  </dialog.Dialog>
}
