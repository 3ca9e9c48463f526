// One line of a plate, as the painter and both relatives see it.
import icons { Icon }
import ../../share/dates { DateStyle }
import ../../share/inscription { Field }
import ../../share/occasions { Occasion }
import ../../src/progress { Verdict }

// `children` goes under the verdict, and is for a relative's own answer.
pub view LineView(
  occasion: Occasion,
  field: Field,
  verdict: Verdict,
  style: DateStyle,
  children: view(),
) {
  <li class="line" id="line-{field.name}">
    <div class="row">
      <h3>{inscription.label(occasion, field)}</h3>
      match verdict {
        :blank => {}
        :agreed(_) => <span class="badge success"><Icon name={icons.check}/>"Agreed"</span>
        :disputed(_, _) => <span class="badge danger">"Different"</span>
      }
    </div>
    match verdict {
      :blank => {}
      :agreed(text) => <Lettering text={inscription.lettering(field, text, style)}/>
      :disputed(first, second) => <p>"{first} / {second}"</p>
    }
    children()
  </li>
}

pub view Lettering(text: Str) {
  if text.is_empty() {
    <p class="muted">"Left off the plate"</p>
  } else {
    <p class="lettering">{text}</p>
  }
}
