// A field for text with blanks in it. Opening a blank offers the values that can fill it.
import editing { Draft }
import page
import text_search
import widgets/combobox
import ../../share/blanks
import ../../share/writing { Wording }

pub view BlanksField(label: Str, names: List<Text>, edit wording: Draft<Wording>, ...textarea) {
  var id = page.uuid()
  var caret = 0

  live before_caret = Text(@wording.text().first_bytes(@caret))
  live begun = unfinished_name(@before_caret)
  live offered = names.filter(name => @begun is some(typed) and text_search.contains(name, typed))
  live list = combobox.choices(@offered, mode: :in_text, on.pick: insert(value))

  fn insert(name: Str) {
    dropped = blanks.opening.size + (@begun else return).size
    start = "{@before_caret.first_bytes(@before_caret.size - dropped)}{blanks.written(name)}"
    editing.enter(edit @wording, "{start}{after_blank(@wording.text(), @before_caret.size)}")
    @caret = start.size
    Window.place_caret("blanks-{@id}", start)
  }

  <div>
    <label>
      {label}
      <textarea
        id="blanks-{@id}"
        value={edit @wording}
        aria-autocomplete="list"
        aria-controls={@list.id}
        aria-activedescendant={@list.active_id}
        on.input={
          @caret = event.selection?.1 else value.size
          @list.start_over()
        }
        on.keydown={_ = @list.press(event)}
        on.blur={@list.close()}
        ...
      ></textarea>
    </label>
    <combobox.Listbox list={@list}>
      view row(name) { {name} }
    </combobox.Listbox>
  </div>
}

// Returns what follows the last opening of a blank, unless that blank has been closed.
fn unfinished_name(text: Str) -> Text? {
  unescaped = try text.split_text(blanks.escaped_opening).list().last()
  parts = unescaped.split_text(blanks.opening).list()
  last = try parts.last()
  if parts.size == 1 or last.contains(blanks.closing) { none } else { Text(last) }
}

// Returns what follows the blank that the caret is in. If the text has opened more braces than it
// closes, that blank is a new one, and a closing further on belongs to something else, such as
// JSON.
fn after_blank(text: Str, caret: Size) -> Text {
  plain = text.replace(blanks.escaped_opening, blanks.opening)
  is_closed = plain.bytes.count(byte => byte == '{') <= plain.bytes.count(byte => byte == '}')
  match text[caret..].cut_text(blanks.closing) {
    (rest_of_name, some(after)) if is_closed and not rest_of_name.has('{') => after
    else => text[caret..]
  }
}
