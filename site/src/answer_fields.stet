// The fields that a relative types in. Nothing is suggested, corrected or remembered, since the
// browser would put words in their mouth, and the other relative may use the same one.
import browser
import locale
import ../../share/dates
import ../../share/inscription { Field, PerField, per_field }
import ../../share/occasions { Occasion }
import ./accent_picker { AccentPicker }
import ./keys { Keys }

pub data DateBoxes { day: Text = "", month: Text = "", year: Text = "" }

fn DateBoxes.text(self) -> Text { dates.join(@day, @month, @year) }

// What's in the form. The date's entry in `words` isn't used.
pub data Typing { words: PerField<Text> = per_field(_ => ""), date: DateBoxes = DateBoxes {} }

pub fn Typing.answer(self, field: Field) -> Text {
  if field == :date { @date.text() } else { @words.get(field) }
}

pub fn Typing.clear(edit self, field: Field) {
  if field == :date { @date = DateBoxes {} } else { @words.set(field, "") }
}

// Puts answers that were taken back in their boxes, and leaves the others as they are.
pub fn Typing.restore(edit self, answers: PerField<Text?>) {
  for field in Field.all {
    if answers.get(field) is some(answer) { @words.set(field, answer) }
  }

  if (answers.date else "").split('-').list() is [day, month, year] {
    @date = DateBoxes { day, month, year }
  }
}

pub view AnswerField(occasion: Occasion, field: Field, keys: List<Text>, edit typing: Typing) {
  if field == :date {
    <DateField label={inscription.label(occasion, field)} boxes={edit @typing.date}/>
  } else {
    <WordsField
      occasion={occasion}
      field={field}
      keys={keys}
      text={@typing.words.get(field)}
      on.input={@typing.words.set(field, value)}
    />
  }
}

table hint(occasion: Occasion, field: Field) -> Str {
  _        | :place      => "Leave this empty if the plate shouldn't have a place on it."
  :birth   | :first_name => "All that should be on the plate, with every accent and hyphen."
  :birth   | _           => "Mind the capitals in words such as van and de."
  :wedding | :first_name => "The name that comes first on the invitation, as it should be painted."
  :wedding | _           => "With every accent, hyphen and capital."
}

view WordsField(occasion: Occasion, field: Field, keys: List<Text>, text: Str, on.input: Text) {
  live id: HtmlName = "answer-{field.name}"

  // A field remembers its selection while a key or the picker has the focus.
  fn insert(letter: Str) {
    input = document.get_element_by_id(@id)?.as<HTMLInputElement>() else return
    before = String.slice(text, 0, input.selection_start else 0) + letter
    on.input(before + String.slice(text, input.selection_end else 0, text.utf16_size()))
    Window.focus(@id)
    Window.place_caret(@id, before)
  }

  <fieldset class="answer" name={field.name}>
    if not keys.is_empty() {
      <Keys line={inscription.label(occasion, field)} keys={keys} on.press={insert(value)}/>
    }
    <div class="input">
      <input
        id={@id}
        name={field.name}
        aria-label={inscription.label(occasion, field)}
        aria-describedby="hint-{field.name}"
        dir="auto"
        value={text}
        on.input={on.input(value)}
        autocomplete="off"
        autocapitalize="off"
        autocorrect="off"
        spellcheck="false"
      />
      <AccentPicker line={inscription.label(occasion, field)} on.pick={insert(value)}/>
    </div>
    <small class="hint" id="hint-{field.name}">{hint(occasion, field)}</small>
  </fieldset>
}

view DateField(label: Str, edit boxes: DateBoxes) {
  <fieldset class="answer" name="date" aria-label={label}>
    <div class="date-boxes">
      <label>
        "Day" <input name="date" inputmode="numeric" autocomplete="off" value={edit @boxes.day}/>
      </label>
      <label>
        "Month" <input inputmode="numeric" autocomplete="off" value={edit @boxes.month}/>
      </label>
      <label>"Year" <input inputmode="numeric" autocomplete="off" value={edit @boxes.year}/></label>
    </div>
    <small class="hint" role="status">
      if dates.parse(@boxes.text()) is some(date) {
        "That's {locale.date(date, :full)}."
      } else {
        "In numbers, with the day first."
      }
    </small>
  </fieldset>
}
