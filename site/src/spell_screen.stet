// Where a relative fills in the form, sees the differences, and retypes.
import icons { Icon }
import locale
import ../../share/dates
import ../../share/inscription { Field }
import ../../share/measures
import ../../src/disputes/differences { Comparison }
import ../../src/progress { ShownLine, Verdict }
import ../../src/reopening
import ../../src/spelling { Request }
import ./answer_fields { AnswerField, Typing }
import ./layout { Shell }
import ./line_view { Lettering, LineView }
import ./plate_picture { PlatePicture, Sketched }
import ./reopen_dialog { ReopenDialog }
import ./status { is_open }
import ./tiles { Authors }

view SpellScreen(id: Text) at "/spell/{id}" in Shell {
  live request = await Server.spelling.get(id)
  var typing = Typing {}
  var typed_for = @request.lines

  // A line can move on without this form's being emptied, as when a reply is lost or the answer
  // comes from another device. What's left in its box mustn't pass for retyping.
  task forget_earlier_rounds {
    restart on @request.lines

    rounds = @request.lines.map(round_of)
    for line in @typed_for {
      if not rounds.has(round_of(line)) { @typing.clear(line.field) }
    }

    @typed_for = @request.lines
  }

  <title>{@request.occasion.title}</title>
  <main class="flow">
    <hgroup>
      <h1>{@request.message}</h1>
      <p>
        "{@request.occasion.title}, painted by {@request.painter}"
        if @request.firing_day is some(day) { " · Firing day: {locale.date(day, :long)}" }
      </p>
    </hgroup>
    <div class="bench">
      <div class="stack">
        <NextStep request={@request}/>
        <AnswerForm request={@request} typing={edit @typing}/>
      </div>
      <figure>
        <PlatePicture occasion={@request.occasion} lettering={preview(@request, @typing)}/>
        <figcaption>"A sketch. The real plate is painted by hand."</figcaption>
      </figure>
    </div>
  </main>
}

// Leaves out a dispute's notes and keys, which can change when another line is removed.
fn round_of(line: ShownLine) -> ShownLine {
  :disputed(comparison, tries) = line.verdict else return line
  bare = Comparison { columns: comparison.columns, differences: [] }
  ShownLine { field: line.field, verdict: :disputed(bare, tries) }
}

view NextStep(request: Request) {
  (title, detail) = next_step(request)

  <div id="next-step" class="alert next-step" role="status">
    <strong>{title}</strong> <p>{detail}</p>
  </div>
}

fn next_step(request: Request) -> (Text, Text) {
  other = request.other.name
  match request.status {
    :canceled => ("This plate has been canceled", "There's nothing more for you to do.")
    :fired => ("The plate has been fired", "Thank you for getting it right.")
    :locked => ("Locked for painting", "If you do see a mistake, tell {request.painter} at once.")
    :agreed => (
      "You agree on every line",
      "{request.painter} will read it once more, and lock it. Until then, you can reopen a line.",
    )
    _ if request.my_turn is none => (
      "Waiting for {other}",
      "Your answers are sealed until {other} has sent theirs. We'll email you if anything differs.",
    )
    _ if request.my_turn?.task == :retyping => (
      "Please check, and type again",
      "You and {other} both retype each marked line, even if you were right the first time.",
    )
    :blank | :disputed => (
      "Please fill this in by yourself",
      "{other} gets the same form, and neither of you sees the other's until you've both sent it. Copy from the card or the certificate if you can.",
    )
  }
}

view AnswerForm(request: Request, edit typing: Typing) {
  live has_sealed = not request.my_sealed.is_empty()
  var doubted: Field? = none

  fn send() {
    answers = Map.of(request.my_turn?.fields else [], field => (field, @typing.answer(field)))
    await Server.spelling.send(request.id, request.revision, answers)
    @typing = Typing {}

    // On a phone, the button is a long way below what happens next.
    Window.scroll_into_view("next-step")
  }

  fn take_back() {
    sealed = copy request.my_sealed
    await Server.spelling.take_back(request.id, request.revision)
    @typing.restore(sealed)
  }

  <form class="card" data-never-store="" on.submit={await send()}>
    <ul class="lines">
      for line in request.lines {
        field = line.field
        <LineView
          occasion={request.occasion}
          field={field}
          verdict={line.verdict}
          style={request.date_style}
          authors={authors(request)}
          may_reopen={is_open(request.status)}
          on.reopen={@doubted = field}
        >
          if request.my_sealed.get(field) is some(answer) {
            <SealedAnswer text={inscription.lettering(field, answer, request.date_style)}/>
          } else if request.my_turn is some(turn) and turn.fields.has(field) {
            if line.verdict != :blank {
              <p>"Type it again, as it should be painted:"</p>
            }
            <AnswerField
              occasion={request.occasion}
              field={field}
              keys={keys(line.verdict)}
              typing={edit @typing}
            />
          }
        </LineView>
      }
    </ul>
    if @has_sealed or request.my_turn is not none {
      <footer>
        if @has_sealed {
          <button type="button" on.click={await take_back()}>"Change my answers"</button>
        }
        if request.my_turn is not none { <button class="primary">"Send my answers"</button> }
      </footer>
    }
  </form>
  if @doubted is some(field) {
    <ReopenDialog
      line={inscription.label(request.occasion, field)}
      on.reopen={await Server.reopening.by_relative(request.id, request.revision, field, value)}
      on.close={@doubted = none}
    />
  }
}

view SealedAnswer(text: Str) {
  <div class="sealed">
    <Lettering text={text}/>
    <small><Icon name={icons.mail}/>"Sealed. Only you can see this."</small>
  </div>
}

fn authors(request: Request) -> Authors {
  other = request.other.name
  if request.am_first {
    Authors { first: "You", second: other }
  } else {
    Authors { first: other, second: "You" }
  }
}

fn keys(verdict: Verdict) -> List<Text> {
  if verdict is :disputed(comparison, _) { comparison.keys } else { [] }
}

// The plate as it would be if the other relative agreed with this one.
fn preview(request: Request, typing: Typing) -> List<Sketched> {
  request.lines.map(line => {
    field = line.field
    answer = match line.verdict {
      :agreed(text) => some(text)
      else => request.my_sealed.get(field) else typed_so_far(typing, field)
    }

    Sketched { field, text: answer.map(it => inscription.lettering(field, it, request.date_style)) }
  })
}

fn typed_so_far(typing: Typing, field: Field) -> Text? {
  text: Text = typing.answer(field).trim()
  is_whole = match field.kind() {
    :words => not text.is_blank()
    :date => dates.parse(text) is not none
    :time => measures.parse_time(text) is not none
    :weight => measures.is_weight(text)
    :length => measures.is_length(text)
  }

  if is_whole { text } else { none }
}
