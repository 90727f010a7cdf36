// Checks a book that comes from outside, which is from the browser's storage or from a backup.
part of book

pub fn read_book(text: Str) -> Book? {
  claim if result is some(book) { book.is_sound() }

  var found = try json.try_decode<Book>(text)

  // A backup that was edited by hand may have spaces around a label.
  for _, edit sign in found.signs { sign.label = Text(unicode.trim(sign.label)) }
  if found.is_sound() { found } else { none }
}

// What the rest of the page takes for granted.
pub fn Book.is_sound(self) -> Bool {
  claim result == is_sound(self)

  not @sheets.is_empty() and @has_fresh_ids() and @has_its_signs() and @is_well_labeled()
}

fn Book.has_fresh_ids(self) -> Bool {
  claim result == soundness.has_fresh_ids(self)

  ids = @ids()
  Set.of(ids).size == ids.size and ids.all(id => id < @next_id)
}

fn Book.ids(self) -> List<Int> {
  claim every id: Int { result.count_of(id) == soundness.uses_in_book(self, id) }

  var ids = @signs.keys()
  for sheet in @sheets {
    ids.push(sheet.id)
    for phrase in sheet.phrases {
      ids.push(phrase.id)
      for card in phrase.cards { ids.push(card.id) }
    }
  }

  ids
}

fn Book.has_its_signs(self) -> Bool {
  claim result == soundness.has_its_signs(self)

  @sheets.all(sheet => sheet.phrases.all(phrase => phrase.cards.all(card => @signs.has(card.sign))))
}

fn Book.is_well_labeled(self) -> Bool {
  claim result == soundness.are_well_labeled(@signs)

  labels = @signs.values().map(sign => unicode.fold_simple(sign.label))
  @signs.all((id, sign) => sign.id == id and is_one_word(sign.label))
    and Set.of(labels).size == labels.size
}
