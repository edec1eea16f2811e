import ./drawing
import ./notices
import ./samples { ring }
import ./screen { Screen }
import ./works { Works }

const tower = drawing.parse(ring)

// Apps split lines in different ways, so a word has nothing that any of them could split at.
fn is_word(text: Str) -> Bool {
  not text.is_empty() and text.char_list().all(c => not c.is_space() and not c.is_unsafe_to_print())
}

test "an app can read every line, whatever the plumbers are called" (middle: Text) {
  name = "Ann{each("-", " ", "\t", "\u{a0}", "\u{1c}", "\u{2028}")}{middle}Lee"
  var works = Works.new(), feed = Feed.new(), screen = Screen {}
  for pipe in ["b", "c"] { _ = works.open_call(tower, name, pipe) }

  for line in feed.advance(notices.for_plumber(1, tower, works, name)).lines() {
    expect line.split(' ').all(word => is_word(word))
    screen.hear(line)
  }

  shown = screen.waits[("2", "bc")]
  expect shown.char_count() == name.char_count()
  if is_word(name) { expect shown == name }
}
