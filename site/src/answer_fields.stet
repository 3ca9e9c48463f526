// The fields that a relative types in. Nothing is suggested, corrected or remembered, since the
// browser would put words in their mouth, and the other relative may use the same one.
import browser
import locale
import ../../share/dates
import ../../share/inscription { Field }
import ../../share/occasions { Occasion }
import ./accent_picker { AccentPicker }
import ./keys { Keys }

// What's in one line's boxes. A date has its own three.
pub data Boxes { text: Text = "", day: Text = "", month: Text = "", year: Text = "" }

// What's in the form. It goes by the field, so it stays with its line wherever that's drawn.
pub data Typing { boxes: Map<Field, Boxes> = Map() }

fn Typing.of(self, field: Field) -> Boxes { @boxes.get(field) else Boxes {} }

fn Typing.edit_of(edit self, field: Field) -> edit Boxes { @boxes.get_or_insert(field, Boxes {}) }

pub fn Typing.answer(self, field: Field) -> Text {
  typed = @of(field)
  if field == :date { dates.join(typed.day, typed.month, typed.year) } else { typed.text }
}

pub fn Typing.clear(edit self, field: Field) { @boxes.swap_remove(field) }

// Puts answers that were taken back in their boxes, and leaves the others as they are.
pub fn Typing.restore(edit self, answers: Map<Field, Text>) {
  for field, answer in answers {
    @boxes[field] = if field == :date and answer.split('-').list() is [day, month, year] {
      Boxes { day, month, year }
    } else {
      Boxes { text: answer }
    }
  }
}

pub view AnswerField(occasion: Occasion, field: Field, keys: List<Text>, edit typing: Typing) {
  if field == :date {
    <DateField label={inscription.label(occasion, field)} field={field} typing={edit @typing}/>
  } else {
    <WordsField
      occasion={occasion}
      field={field}
      keys={keys}
      text={@typing.of(field).text}
      on.input={@typing.edit_of(field).text = value}
    />
  }
}

table hint(occasion: Occasion, field: Field) -> Str {
  _        | :place      => "Leave this empty if the plate shouldn't have a place on it."
  _        | :extra(_)   => "With every accent, hyphen and capital."
  :birth   | :first_name => "All that should be on the plate, with every accent and hyphen."
  :birth   | _           => "Mind the capitals in words such as van and de."
  :wedding | :first_name => "The name that comes first on the invitation, as it should be painted."
  :wedding | _           => "With every accent, hyphen and capital."
}

view WordsField(occasion: Occasion, field: Field, keys: List<Text>, text: Str, on.input: Text) {
  live id: HtmlName = "answer-{field.name()}"

  // A field remembers its selection while a key or the picker has the focus.
  fn insert(letter: Str) {
    input = document.get_element_by_id(@id)?.as<HTMLInputElement>() else return
    before = String.slice(text, 0, input.selection_start else 0) + letter
    on.input(before + String.slice(text, input.selection_end else 0, text.utf16_size()))
    Window.focus(@id)
    Window.place_caret(@id, before)
  }

  <fieldset class="answer" name={field.name()}>
    if not keys.is_empty() {
      <Keys line={inscription.label(occasion, field)} keys={keys} on.press={insert(value)}/>
    }
    <div class="input">
      <input
        id={@id}
        name={field.name()}
        aria-label={inscription.label(occasion, field)}
        aria-describedby="hint-{field.name()}"
        dir="auto"
        value={text}
        on.input={on.input(value)}
        autocomplete="off"
        autocapitalize="off"
        autocorrect="off"
        spellcheck="false"
      />
      <AccentPicker line={inscription.label(occasion, field)} on.pick={insert(value)}/>
    </div>
    <small class="hint" id="hint-{field.name()}">{hint(occasion, field)}</small>
  </fieldset>
}

view DateField(label: Str, field: Field, edit typing: Typing) {
  live typed = @typing.of(field)

  <fieldset class="answer" name={field.name()} aria-label={label}>
    <div class="date-boxes">
      <NumberBox
        label="Day"
        name={field.name()}
        value={@typed.day}
        on.input={@typing.edit_of(field).day = value}
      />
      <NumberBox
        label="Month"
        value={@typed.month}
        on.input={@typing.edit_of(field).month = value}
      />
      <NumberBox label="Year" value={@typed.year} on.input={@typing.edit_of(field).year = value}/>
    </div>
    <small class="hint" role="status">
      if dates.parse(@typing.answer(field)) is some(date) {
        "That's {locale.date(date, :full)}."
      } else {
        "In numbers, with the day first."
      }
    </small>
  </fieldset>
}

view NumberBox(label: Str, ...input) {
  <label>{label} <input inputmode="numeric" autocomplete="off" .../></label>
}
