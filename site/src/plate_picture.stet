// A drawing of the plate, with whatever lettering is known so far.
import icons { Icon }
import ../../share/inscription { Field }
import ../../share/occasions { Occasion }
import ./as_typed { AsTyped }

// A line that's none is drawn as a gap, and an empty one is left off.
pub data Sketched { key field: Field, text: Text? }

pub view PlatePicture(occasion: Occasion, lettering: List<Sketched>) {
  <div class="plate {occasion.name}" role="group" aria-label="The plate">
    <Icon name={if occasion == :birth { icons.bird } else { icons.heart }}/>
    for line in lettering {
      field = line.field
      if field == :second_name and occasion == :wedding { <span class="and">"&"</span> }
      match line.text {
        none => <span class="gap"></span>
        some(text) => if not text.is_empty() {
          <p
            class="painted {field.name()}"
            style.font-size="{letter_size(occasion, field, text)}cqi"
          >
            <AsTyped>{text}</AsTyped>
          </p>
        }
      }
    }
  </div>
}

// In hundredths of the plate's width. Long lines get smaller letters, so that they stay off the
// rim.
fn letter_size(occasion: Occasion, field: Field, text: Str) -> F64 {
  (largest, room) = match (occasion, field) {
    (:birth, :first_name) => (9.0, 105.0)
    (_, :first_name) | (_, :second_name) => (6.5, 105.0)
    else => (4.5, 85.0)
  }

  (room / F64(max(text.char_count(), 1))).clamp(3.0, largest)
}
