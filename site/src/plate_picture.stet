// A drawing of the plate, with whatever lettering is known so far.
import icons { Icon }
import ../../share/inscription { Field }
import ../../share/occasions { Occasion }
import ./as_typed { AsTyped }

// A line that's none is drawn as a gap, and an empty one is left off.
pub data Sketched { key field: Field, text: Text? }

pub view PlatePicture(occasion: Occasion, lettering: List<Sketched>) {
  live drawn = lettering.filter(line => line.text != "")

  <div class="plate {occasion.name}" role="group" aria-label="The plate">
    <div class="well" style.width="{100.0 * scale(occasion, @drawn)}%">
      <Icon name={if occasion == :birth { icons.bird } else { icons.heart }}/>
      for i, line in @drawn {
        if has_ampersand(occasion, @drawn, i) { <span class="and">"&"</span> }
        match line.text {
          none => <span class="gap"></span>
          some(text) => <p
            class="painted {line.field.name()}"
            class.extra={line.field is :extra(_)}
            style.font-size="{letter_size(occasion, line.field, text)}cqi"
          >
            <AsTyped>{text}</AsTyped>
          </p>
        }
      }
    </div>
  </div>
}

// It goes before a partner who comes straight after the other.
fn has_ampersand(occasion: Occasion, lines: [Sketched], i: Int) -> Bool {
  occasion == :wedding
    and i > 0
    and lines[i - 1..=i].all(line => line.field is :first_name | :second_name)
}

// In hundredths of the plate's width. Long lines get smaller letters, so that they stay off the
// rim.
fn letter_size(occasion: Occasion, field: Field, text: Str) -> F64 {
  (largest, room) = match (occasion, field) {
    (:birth, :first_name) => (9.0, 105.0)
    (_, :first_name) | (_, :second_name) => (6.5, 105.0)
    else => (4.5, 85.0)
  }

  (room / F64(max(text.char_count(), 1))).clamp(3.0, largest)
}

// These are in the same unit, and follow plate_picture.css and rim.svg.
const inside_the_rim = 70.0
const widest_line = 56.0

// How far the lettering shrinks, so that even the corners of a box around it are inside the rim.
fn scale(occasion: Occasion, lines: [Sketched]) -> F64 {
  ornaments = if occasion == :birth { 6.5 } else { 11.1 }
  height = ornaments + lines.sum(line => height_of(occasion, line))
  min(1.0, inside_the_rim / (widest_line * widest_line + height * height).sqrt())
}

// A long line wraps, and a letter is about half as wide as it's high.
fn height_of(occasion: Occasion, line: Sketched) -> F64 {
  text = line.text else return 7.0
  (margin, width) = match line.field {
    :first_name | :second_name => (0.0, widest_line)
    :date => (3.0, widest_line)
    :place => (0.8, 44.0)
    :extra(_) => (0.8, widest_line)
  }

  size = letter_size(occasion, line.field, text)
  margin + 1.15 * size * (F64(text.char_count()) * size / 2.0 / width).ceil()
}
