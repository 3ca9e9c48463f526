// A key for each character that the two relatives' keyboards made differently.
import ./as_typed { AsTyped }

pub view Keys(line: Str, keys: List<Text>, on.press: Text) {
  <div class="keys row">
    if keys.size == 1 {
      "Please use this key, not your keyboard's:"
    } else {
      "Please use these keys, not your keyboard's:"
    }
    for character in keys {
      spoken: Text = if character == " " { "a space" } else { character }
      <button type="button" aria-label="Put {spoken} in {line}" on.click={on.press(character)}>
        if character == " " { "space" } else { <AsTyped>{character}</AsTyped> }
      </button>
    }
  </div>
}
