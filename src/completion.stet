// Suggests names for the word that's being typed.
import unicode
import ./document { Document }
import ./network { Asset }
import ./words { is_separator }

pub data Suggestions { assets: Frozen<List<Asset>>, selected: Size = 0 }
  where selected < assets.value.size

// The part of a word that's before the caret, without any quote that opens it.
pub fn typed_part(document: Document) -> Str {
  (_, word) = unicode.split_suffix_where(document.line_before_caret(), c => not is_separator(c))
  unicode.split_prefix_where(word, c => unicode.is_punctuation_or_symbol(c)).1
}

// Valves come before pipes, and short names before long ones. A name that's typed in full comes
// first of all, so that Tab doesn't turn V1 into V10.
pub fn suggest(document: Document) -> Suggestions? {
  if is_inside_word(document) { return none }
  typed = unicode.name_key(typed_part(document))
  var ranked = List<(Bool, Bool, Size, Asset)>()
  for key, asset in document.network.assets {
    if key.starts_with(typed) {
      ranked.push((key != typed, asset is :pipe(_), key.size, asset))
    }
  }

  if ranked.is_empty() { return none }
  ranked.sort_by(each => (each.0, each.1, each.2))
  Suggestions { assets: Frozen.of(ranked.map(each => each.3)) }
}

// Completing there would join the name to the rest of the word, and might make it another name.
fn is_inside_word(document: Document) -> Bool {
  (rest, _) = unicode.split_prefix_where(document.editor.after_cursor, c => not is_separator(c))
  not rest.chars.all(c => unicode.is_punctuation_or_symbol(c))
}

// While she types, there's nothing to offer between words, or for a name that's finished.
pub fn suggest_unasked(document: Document) -> Suggestions? {
  typed = typed_part(document)
  if typed.is_empty() { return none }
  found = try suggest(document)
  if found.assets.value.size == 1 and document.network.find(typed) is not none {
    none
  } else {
    found
  }
}

pub fn Suggestions.move_by(edit self, rows: Int) {
  @selected = (@selected + rows).floor_mod(@assets.value.size)
}

pub fn Suggestions.accept(self, edit document: Document) {
  name = copy document.network.name_of(@assets.value[@selected])
  end = document.editor.before_cursor.size
  start = end - typed_part(document).size
  document.change((edit editor) => {
    editor.end_undo_step()
    _ = editor.replace(start, end, name)
    editor.end_undo_step()
  })
}
