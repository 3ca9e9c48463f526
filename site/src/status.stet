// Small pieces that show how far a plate has come.
import ../../share/dates { DateStyle }
import ../../share/inscription
import ../../src/progress { ShownLine, Status }
import ./plate_picture { Sketched }

pub view StatusBadge(status: Status) { <span class="badge {tone(status)}">{status.label}</span> }

table tone(status: Status) -> Literal {
  :disputed => "warning"
  :agreed   => "success"
  :locked   => "primary"
  :canceled => "danger"
  else      => ""
}

pub fn is_open(status: Status) -> Bool { status is :blank | :disputed | :agreed }

pub fn agreed_lettering(lines: [ShownLine], style: DateStyle) -> List<Sketched> {
  lines.map(line => Sketched {
    field: line.field,
    text: if line.verdict is :agreed(text) {
      inscription.lettering(line.field, text, style)
    } else {
      none
    },
  })
}
