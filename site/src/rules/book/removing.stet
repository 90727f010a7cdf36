// Removes sheets, phrases, cards and signs. A sign that has only a label goes with its last card.
part of book

// A book always has a sheet to work on, so removing the last one leaves a blank one.
pub fn Book.remove_sheet(edit self, id: Int) {
  claim if is_sound(old self) { is_sound(self) }
  claim keeps_described_signs(old @signs, @signs)
  spec others = (old @sheets).filter(sheet => sheet.id != id)
  claim if others.size > 0 { identical(@sheets, others) }

  @sheets.retain(sheet => sheet.id != id)
  prove if is_sound(old self) { is_consistent(self) }
  if @sheets.is_empty() { _ = @add_sheet() }
  @forget_bare_signs()
}

pub fn Book.remove_phrase(edit self, id: Int) {
  claim if is_sound(old self) { is_sound(self) }
  claim keeps_described_signs(old @signs, @signs)
  claim @sheets.size == old @sheets.size and every i, sheet in old @sheets {
    identical(@sheets[i], Sheet {
      ..sheet,
      phrases: sheet.phrases.filter(phrase => phrase.id != id),
    })
  }

  for edit sheet in @sheets { sheet.phrases.retain(phrase => phrase.id != id) }
  @forget_bare_signs()
}

pub fn Book.remove_card(edit self, phrase_id: Int, card_id: Int) {
  claim if is_sound(old self) { is_sound(self) }
  claim keeps_described_signs(old @signs, @signs)

  // Only that card goes, so the rest keep their order and their cues.
  claim match old @place_of(phrase_id) {
    none => identical(@sheets, old @sheets)
    some((sheet, phrase)) => differ_only_at(old @sheets, @sheets, sheet, phrase)
      and @sheets[sheet].phrases[phrase].cards
        == (old @sheets)[sheet].phrases[phrase].cards.filter(card => card.id != card_id)
  }

  @change_phrase(phrase_id, phrase => phrase.remove_card(card_id))
  @forget_bare_signs()
}

// A sign that's on a sheet can't be removed.
pub fn Book.remove_sign(edit self, id: Int) {
  claim if is_sound(old self) { is_sound(self) }
  claim identical(@sheets, old @sheets)
  claim every other, sign in old @signs {
    is_kept = other != id or any sheet in @sheets { sheet.shows(id) }
    if is_kept { @signs.get(other) == sign } else { not @signs.has(other) }
  }

  if @sheets_showing(id) == 0 { @signs.retain((other, _) => other != id) }
}

// A mistyped label shouldn't be suggested forever. A sign that someone has put any work into stays.
fn Book.forget_bare_signs(edit self) {
  claim if is_sound(old self) { is_sound(self) }
  claim keeps_described_signs(old @signs, @signs)
  claim identical(@sheets, old @sheets)

  used = Set.of(@sheets.flat_map(sheet => sheet.signs()))
  @signs.retain((id, sign) => used.has(id) or sign != Sign { id, label: sign.label })
}
