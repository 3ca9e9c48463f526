// The fields that a relative types in. Nothing is suggested, corrected or remembered, since the
// browser would put words in their mouth, and the other relative may use the same one.
import browser
import locale
import ../../share/dates
import ../../share/inscription { Field, Kind }
import ../../share/measures
import ../../share/occasions { Occasion }
import ./accent_picker { AccentPicker }
import ./keys { Keys }

// What's in one line's boxes. Words, a weight and a length use `text`.
pub data Boxes {
  text: Text = "",
  day: Text = "",
  month: Text = "",
  year: Text = "",
  hour: Text = "",
  minutes: Text = "",
  has_half: Bool = false,
}

// What's in the form. It goes by the field, so it stays with its line wherever that's drawn.
pub data Typing { boxes: Map<Field, Boxes> = Map() }

fn Typing.of(self, field: Field) -> Boxes { @boxes.get(field) else Boxes {} }

fn Typing.edit_of(edit self, field: Field) -> edit Boxes { @boxes.get_or_insert(field, Boxes {}) }

pub fn Typing.answer(self, field: Field) -> Text {
  typed = @of(field)
  match field.kind() {
    :words | :weight => typed.text
    :date => dates.join(typed.day, typed.month, typed.year)
    :time => measures.join_time(typed.hour, typed.minutes)
    :length => measures.join_length(typed.text, typed.has_half)
  }
}

pub fn Typing.clear(edit self, field: Field) { @boxes.swap_remove(field) }

// Puts answers that were taken back in their boxes, and leaves the others as they are.
pub fn Typing.restore(edit self, answers: Map<Field, Text>) {
  for field, answer in answers { @boxes[field] = in_boxes(field.kind(), answer) }
}

fn in_boxes(kind: Kind, answer: Str) -> Boxes {
  match kind {
    :date if answer.split('-').list() is [day, month, year] => Boxes { day, month, year }
    :time if answer.split(':').list() is [hour, minutes] => Boxes { hour, minutes }
    :length => {
      (text, has_half) = measures.length_parts(answer)
      Boxes { text, has_half }
    }
    else => Boxes { text: answer }
  }
}

pub view AnswerField(occasion: Occasion, field: Field, keys: List<Text>, edit typing: Typing) {
  if field.kind() == :words {
    <WordsField
      occasion={occasion}
      field={field}
      keys={keys}
      text={@typing.of(field).text}
      on.input={@typing.edit_of(field).text = value}
    />
  } else {
    <fieldset class="answer" name={field.name()} aria-label={inscription.label(occasion, field)}>
      <NumberBoxes field={field} typing={edit @typing}/>
      <small class="hint" role="status">{number_hint(field.kind(), @typing.answer(field))}</small>
    </fieldset>
  }
  if field is :extra(_) {
    <small class="muted">"Leave this empty if it shouldn't be on the plate."</small>
  }
}

table hint(occasion: Occasion, field: Field) -> Str {
  _        | :place      => "Leave this empty if the plate shouldn't have a place on it."
  _        | :extra(_)   => "With every accent, hyphen and capital."
  :birth   | :first_name => "All that should be on the plate, with every accent and hyphen."
  :birth   | _           => "Mind the capitals in words such as van and de."
  :wedding | :first_name => "The name that comes first on the invitation, as it should be painted."
  :wedding | _           => "With every accent, hyphen and capital."
}

view WordsField(occasion: Occasion, field: Field, keys: List<Text>, text: Str, on.input: Text) {
  live id: HtmlName = "answer-{field.name()}"

  // A field remembers its selection while a key or the picker has the focus.
  fn insert(letter: Str) {
    input = document.get_element_by_id(@id)?.as<HTMLInputElement>() else return
    before = String.slice(text, 0, input.selection_start else 0) + letter
    on.input(before + String.slice(text, input.selection_end else 0, text.utf16_size()))
    Window.focus(@id)
    Window.place_caret(@id, before)
  }

  <fieldset class="answer" name={field.name()}>
    if not keys.is_empty() {
      <Keys line={inscription.label(occasion, field)} keys={keys} on.press={insert(value)}/>
    }
    <div class="input">
      <input
        id={@id}
        name={field.name()}
        aria-label={inscription.label(occasion, field)}
        aria-describedby="hint-{field.name()}"
        dir="auto"
        value={text}
        on.input={on.input(value)}
        autocomplete="off"
        autocapitalize="off"
        autocorrect="off"
        spellcheck="false"
      />
      <AccentPicker line={inscription.label(occasion, field)} on.pick={insert(value)}/>
    </div>
    <small class="hint" id="hint-{field.name()}">{hint(occasion, field)}</small>
  </fieldset>
}

view NumberBoxes(field: Field, edit typing: Typing) {
  live typed = @typing.of(field)

  <div class="number-boxes">
    match field.kind() {
      :date => {
        <NumberBox
          label="Day"
          name={field.name()}
          value={@typed.day}
          on.input={@typing.edit_of(field).day = value}
        />
        <NumberBox
          label="Month"
          value={@typed.month}
          on.input={@typing.edit_of(field).month = value}
        />
        <NumberBox
          label="Year"
          class="long"
          value={@typed.year}
          on.input={@typing.edit_of(field).year = value}
        />
      }
      :time => {
        <NumberBox
          label="Hour"
          name={field.name()}
          value={@typed.hour}
          on.input={@typing.edit_of(field).hour = value}
        />
        <NumberBox
          label="Minutes"
          value={@typed.minutes}
          on.input={@typing.edit_of(field).minutes = value}
        />
      }
      else => <NumberBox
        label={if field.kind() == :weight { "Grams" } else { "Centimeters" }}
        class="long"
        name={field.name()}
        value={@typed.text}
        on.input={@typing.edit_of(field).text = value}
      />
    }
    if field.kind() == :length {
      <label class="half">
        <input
          type="checkbox"
          autocomplete="off"
          checked={@typed.has_half}
          on.change={@typing.edit_of(field).has_half = checked}
        />
        "and a half"
      </label>
    }
  </div>
}

// None of these has an example, which both relatives might copy.
fn number_hint(kind: Kind, answer: Str) -> Text {
  match kind {
    :date if dates.parse(answer) is some(date) => "That's {locale.date(date, :full)}."
    :date => "In numbers, with the day first."
    :time if measures.parse_time(answer) is some((hour, minutes)) =>
      "That's {measures.written_time(hour, minutes, :english)}."
    :time => "On the 24-hour clock, with two digits of minutes."
    else => "A whole number, in digits alone."
  }
}

view NumberBox(label: Str, ...input) {
  <label>{label} <input inputmode="numeric" autocomplete="off" .../></label>
}
