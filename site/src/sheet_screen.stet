// The painter's sheet. She reads it before she locks, and prints it to paint from.
import icons { Icon }
import locale
import widgets/dialog
import ../../share/inscription
import ../../share/occasions { Occasion }
import ../../src/sheet { Sheet, SheetLine }
import ../../src/stages
import ./as_typed { AsTyped }
import ./layout { Shell }
import ./plate_picture { PlatePicture, Sketched }

// The sheet follows other people's changes, but the revision that she `opened` only moves when the
// painter says so. It's in the address, since a var would start over after Back or a reload.
view SheetScreen(id: Text, edit opened: Int? = none) at "/plates/{id}/sheet" in Shell {
  live sheet = await Server.sheet.get(id)
  live revision = @opened else @sheet.revision
  live is_readable = not @sheet.lines.is_empty() and @sheet.revision == @revision

  task note_opening {
    run while @opened is none

    @opened = @sheet.revision
  }

  fn lock() {
    detail = "Nobody can change it after this, not even you."
    if await dialog.confirm("Lock this inscription?", detail: detail, accept: "Lock it") {
      await Server.stages.lock(id, @revision)
    }
  }

  <title>"Sheet for {@sheet.name}"</title>
  <main class="flow">
    <header>
      <hgroup>
        <h1>{@sheet.name}</h1>
        <p>
          "{@sheet.occasion.title}, spelled by {@sheet.first_speller} and {@sheet.second_speller}"
          if @sheet.firing_day is some(day) { " · Firing day: {locale.date(day, :long)}" }
        </p>
      </hgroup>
      <div class="row screen-only">
        <a class="button ghost" href="/plates/{id}">"Back to the plate"</a>
        if @is_readable and @sheet.status == :agreed {
          <button class="primary" on.click={await lock()}>
            <Icon name={icons.lock}/>"Lock the inscription"
          </button>
        } else if @is_readable {
          <button class="primary" on.click={Window.print()}>
            <Icon name={icons.printer}/>"Print"
          </button>
        }
      </div>
    </header>
    if @is_readable {
      <Inscription sheet={@sheet}/>
    } else if @sheet.status == :canceled {
      <p class="alert danger" role="alert">"This plate has been canceled. Don't paint it."</p>
    } else if @sheet.lines.is_empty() {
      <p class="alert warning" role="alert">
        "There's nothing to paint until the relatives agree on every line."
      </p>
    } else {
      <div class="alert warning row" role="alert">
        <p>"The inscription has changed since you opened it."</p>
        <button class="end" on.click={@opened = @sheet.revision}>"Open the new version"</button>
      </div>
    }
  </main>
}

view Inscription(sheet: Sheet) {
  live lettering = sheet.lines.map(line => Sketched { field: line.field, text: line.text })

  <div class="bench">
    <div class="stack">
      if sheet.status == :agreed {
        <div class="alert warning" role="status">"Not locked yet. Don't paint from this."</div>
      } else {
        <div class="alert success" role="status">
          "Locked. Both relatives agreed on every line."
        </div>
      }
      <div class="card">
        <ul class="lines">
          for line in sheet.lines { <LineToPaint occasion={sheet.occasion} line={line}/> }
        </ul>
      </div>
    </div>
    <figure><PlatePicture occasion={sheet.occasion} lettering={@lettering}/></figure>
  </div>
}

view LineToPaint(occasion: Occasion, line: SheetLine) {
  live notes = Set.of(line.letters.filter_map(letter => Text("{letter.text}: {try letter.note}")))

  <li class="line">
    <div class="row">
      <h3>{inscription.label(occasion, line.field)}</h3>
      if not line.text.is_empty() {
        <small class="count muted end">
          {line.letters.size.with_noun("character", "characters")}
        </small>
      }
    </div>
    if line.text.is_empty() {
      <p class="muted">"Left off the plate"</p>
    } else {
      <p class="letters">
        <AsTyped>
          for i, letter in line.letters key i {
            <span class.care={letter.needs_care}>{letter.text}</span>
          }
        </AsTyped>
      </p>
    }
    if @notes.size > 0 {
      <ul class="notes">
        for note in @notes { <li>{note}</li> }
      </ul>
    }
  </li>
}
