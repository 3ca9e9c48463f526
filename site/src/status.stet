// Small pieces that show how far a plate has come.
import ../../share/dates { DateStyle }
import ../../share/inscription { PerField, per_field }
import ../../src/progress { Status, Verdict }

pub view StatusBadge(status: Status) { <span class="badge {tone(status)}">{status.label}</span> }

table tone(status: Status) -> Literal {
  :disputed => "warning"
  :agreed   => "success"
  :locked   => "primary"
  :canceled => "danger"
  else      => ""
}

pub fn is_open(status: Status) -> Bool { status is :blank | :disputed | :agreed }

pub fn agreed_lettering(lines: PerField<Verdict>, style: DateStyle) -> PerField<Text?> {
  per_field(field => if lines.get(field) is :agreed(text) {
    inscription.lettering(field, text, style)
  } else {
    none
  })
}
