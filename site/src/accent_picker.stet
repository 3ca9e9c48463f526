// Letters with accents, for someone whose keyboard doesn't have them.
import widgets/menus

const letters = "á à â ä ã å æ ç ć č é è ê ë ę ğ í ì î ï ı ł ñ ń ó ò ô ö õ ø ş š ś ú ù û ü ý ÿ ž"
const capitals = "Á À Â Ä Ã Å Æ Ç Ć Č É È Ê Ë Ę Ğ Í Ì Î Ï İ Ł Ñ Ń Ó Ò Ô Ö Õ Ø Ş Š Ś Ú Ù Û Ü Ý Ÿ Ž"

pub view AccentPicker(line: Str, on.pick: Text) {
  var has_capitals = false
  live offered: Text = if @has_capitals { capitals } else { letters }

  <menus.Popover class="ghost" aria-label="Accents for {line}" popup_label="Letters with accents">
    view label() { "é ë" }
    <div class="accent-keys">
      for letter in @offered.split(' ').list() {
        <button
          type="button"
          on.click={
            menus.close_popover()
            on.pick(letter)
          }
        >
          {letter}
        </button>
      }
    </div>
    <label><input type="checkbox" role="switch" checked={edit @has_capitals}/>"Capitals"</label>
  </menus.Popover>
}
