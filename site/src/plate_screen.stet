// Where a painter follows one plate.
import calls { Seen }
import locale
import widgets/dialog
import ../../share/inscription { Field }
import ../../src/asking
import ../../src/choosing
import ../../src/history
import ../../src/reopening
import ../../src/studio { Overview }
import ./history_list { HistoryList }
import ./layout { Shell }
import ./line_view { LineView }
import ./new_lines { AddLinesDialog }
import ./plate_actions { PlateActions }
import ./plate_picture { PlatePicture }
import ./reopen_dialog { ReopenDialog }
import ./reorder_dialog { ReorderDialog }
import ./spellers { Spellers }
import ./status { agreed_lettering, is_open, StatusBadge }
import ./tiles { Authors }

view PlateScreen(id: Text) at "/plates/{id}" in Shell {
  live plate = await Server.studio.get(id)
  live accounts = await Server.asking.accounts(id)
  live entries = await Server.history.of_plate(id)

  <title>{@plate.details.name}</title>
  <main class="flow">
    <header>
      <hgroup>
        <div class="row"><h1>{@plate.details.name}</h1> <StatusBadge status={@plate.status}/></div>
        <p>
          "{@plate.occasion.title} · “{@plate.details.message}”"
          if @plate.details.firing_day is some(day) { " · Firing day: {locale.date(day, :long)}" }
        </p>
      </hgroup>
      <PlateActions plate={@plate}/>
    </header>
    <div class="bench">
      <div class="stack">
        <Spellers plate={@plate} accounts={@accounts}/>
        <Lines plate={@plate}/>
        <HistoryList entries={@entries}/>
      </div>
      <figure>
        <PlatePicture
          occasion={@plate.occasion}
          lettering={agreed_lettering(@plate.lines, @plate.details.date_style)}
        />
        <figcaption>"A line appears here once both relatives agree on it."</figcaption>
      </figure>
    </div>
  </main>
}

view Lines(plate: Overview) {
  live authors = Authors { first: plate.first.name, second: plate.second.name }
  var doubted: Field? = none
  var is_adding = false
  var is_reordering = false

  fn remove(field: Field) {
    // allow(unchecked-edit): the question names the line, and any change from here on is refused.
    seen = Seen.of(plate.revision)
    is_sure = await dialog.confirm(
      "Remove “{inscription.label(plate.occasion, field)}”?",
      detail: "Any sealed answer for it is discarded unread. If you add it again, it starts blank.",
      accept: "Remove the line",
      decline: "Keep it",
      is_destructive: true,
    )

    if is_sure { await Server.choosing.remove(plate.id, seen, field) }
  }

  <div class="card">
    <ul class="lines">
      for line in plate.lines {
        (field, verdict) = (line.field, line.verdict)
        <LineView
          occasion={plate.occasion}
          field={field}
          verdict={verdict}
          style={plate.details.date_style}
          authors={@authors}
          may_reopen={is_open(plate.status)}
          may_remove={field is :extra(_) and is_open(plate.status)}
          on.reopen={@doubted = field}
          on.remove={await remove(field)}
        >
          if verdict is :blank { <p class="muted">"Hidden until both have answered."</p> }
        </LineView>
      }
    </ul>
    if is_open(plate.status) {
      <footer class="row choosing">
        <button on.click={@is_adding = true}>"Add lines"</button>
        <button on.click={@is_reordering = true}>"Reorder the lines"</button>
      </footer>
    }
  </div>
  if @is_adding {
    <AddLinesDialog plate={plate} on.close={@is_adding = false}/>
  }
  if @is_reordering {
    <ReorderDialog plate={plate} on.close={@is_reordering = false}/>
  }
  if @doubted is some(field) {
    <ReopenDialog
      line={inscription.label(plate.occasion, field)}
      on.reopen={await Server.reopening.by_painter(plate.id, plate.revision, field, value)}
      on.close={@doubted = none}
    />
  }
}
