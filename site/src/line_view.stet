// One line of a plate, as the painter and both relatives see it.
import icons { Icon }
import ../../share/dates { DateStyle }
import ../../share/inscription { Field }
import ../../share/occasions { Occasion }
import ../../src/progress { Objection, Verdict }
import ./as_typed { AsTyped }
import ./reopen_dialog { ReopenButton }
import ./tiles { Authors, Tiles }

// `children` goes under the verdict, and is for a relative's own answer.
pub view LineView(
  occasion: Occasion,
  field: Field,
  verdict: Verdict,
  style: DateStyle,
  authors: Authors,
  may_reopen: Bool,
  may_remove: Bool = false,
  on.reopen,
  on.remove,
  children: view(),
) {
  <li class="line" id="line-{field.name()}">
    <div class="row">
      <h3>{inscription.label(occasion, field)}</h3>
      match verdict {
        :blank => {}
        :agreed(_) => <span class="badge success"><Icon name={icons.check}/>"Agreed"</span>
        :disputed(_, _) => <span class="badge danger">"Different"</span>
        :reopened(_) => <span class="badge warning">"Reopened"</span>
      }
      if may_reopen and verdict is :agreed(_) {
        <ReopenButton line={inscription.label(occasion, field)} on.click={on.reopen()}/>
      }
      if may_remove {
        <button
          type="button"
          class="ghost small remove"
          class.end={verdict is not :agreed(_)}
          aria-label="Remove {inscription.label(occasion, field)}"
          on.click={await on.remove()}
        >
          "Remove"
        </button>
      }
    </div>
    match verdict {
      :blank => {}
      :agreed(text) => <Lettering text={inscription.lettering(field, text, style)}/>
      :disputed(comparison, _) => <Tiles comparison={comparison} authors={authors}/>
      :reopened(objection) => {
        <div class="doubted">
          <Lettering text={inscription.lettering(field, objection.text, style)}/>
        </div>
        <ObjectionNote objection={objection}/>
      }
    }
    children()
  </li>
}

// The heading has no name in it, so no name can change what it says.
view ObjectionNote(objection: Objection) {
  <div class="alert warning objection">
    <strong>
      "A {if objection.is_by_painter { "painter" } else { "relative" }} reopened this line"
    </strong>
    <p><bdi>{objection.by}</bdi> ": “{objection.reason}”"</p>
  </div>
}

pub view Lettering(text: Str) {
  if text.is_empty() {
    <p class="muted">"Left off the plate"</p>
  } else {
    <p class="lettering"><AsTyped>{text}</AsTyped></p>
  }
}
