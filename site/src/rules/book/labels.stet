// All that happens to a typed word, in order: it's split from the rest, matched to a sign or made
// into one, and put on a card. Renaming a sign comes last, and goes by the same rules.
part of book

// Adds a card to the end of a phrase for each sign that was typed, in the order typed.
pub fn Book.add_cards(edit self, phrase_id: Int, typed: Str) {
  claim if is_sound(old self) { is_sound(self) }

  // Typing never makes a sign whose label can't be seen, or ends in a sentence's punctuation.
  claim every id, sign in @signs { (old @signs).has(id) or ends_well(sign.label) }

  // Nor does it make a second sign for a word that has one.
  claim if is_sound(old self) { adds_no_twin(old @signs, @signs) }

  // The typed words become cards after the ones that were there, and nothing else changes.
  claim match old @place_of(phrase_id) {
    none => identical(self, old self)
    some((sheet, phrase)) => if is_sound(old self) {
      has_typed(labels_in(typed), old self, self, sheet, phrase)
    }
  }

  (sheet, phrase) = @place_of(phrase_id) else return
  words = labels_in(typed)

  // A word that's already a label is taken whole, so that A.M. can be one.
  known = words.map(word => @sign_called(word))
  for done, word in words {
    invariant if is_sound(old self) {
      is_sound(self)
        and has_typed(words[..done], old self, self, sheet, phrase)
        and adds_no_twin(old @signs, @signs)
    }

    spec before = @signs
    found = if known[done] is none { @sign_for(word) } else { known[done] }
    proof typing.still_adds_no_twin(old @signs, before, @signs)
    sign = found else continue
    @add_card(sheet, phrase, sign)
  }
}

// Splits what was typed at its spaces. A label of several words is written with hyphens.
pub fn labels_in(typed: Str) -> List<Text> {
  claim result == unicode.words(typed.replace("\u{feff}", "")).filter(word => can_be_seen(word))

  // `words` would take U+FEFF for a space, and split a word at it.
  unicode.words(typed.replace("\u{feff}", ""))
    .filter(word => is_visible(word))
    .map(word => Text(word))
}

expect labels_in("  you\u{a0}THANK-YOU\tfs-Ana ") == ["you", "THANK-YOU", "fs-Ana"]
expect labels_in(" ").is_empty()

fn is_invisible(char: Char) -> Bool {
  char is '\u{ad}' | '\u{200b}'..='\u{200f}' | '\u{2060}' | '\u{feff}'
}

fn is_visible(word: Str) -> Bool {
  claim result == can_be_seen(word)

  not word.char_list().all(is_invisible)
}

pub fn Book.sign_called(self, label: Str) -> Int? {
  claim match result {
    some(id) => @signs.get(id) is some(sign) and key_of(sign.label) == key_of(label)
    none => every _, sign in @signs { key_of(sign.label) != key_of(label) }
  }

  // An older book may have signs that look alike, and then the nearest one is meant.
  claim every _, sign in @signs {
    if unicode.folded(sign.label) == unicode.folded(label) {
      result is some(id) and unicode.folded(@signs[id].label) == unicode.folded(label)
    }
  }

  claim every _, sign in @signs {
    if spelling_of(sign.label) == spelling_of(label) {
      result is some(id) and spelling_of(@signs[id].label) == spelling_of(label)
    }
  }

  for id, sign in @signs {
    if unicode.equals_no_case(sign.label, label) { return id }
  }

  spelling = spelling_key(label)
  for id, sign in @signs {
    if spelling_key(sign.label) == spelling { return id }
  }

  key = match_key(label)
  for id, sign in @signs {
    if match_key(sign.label) == key { return id }
  }

  none
}

// Labels match if they look alike, so that DON’T isn't a second sign beside DON'T.
pub fn match_key(label: Str) -> Text {
  claim utf8_chars(result) == key_of(label) and result == unicode.utf8_of_chars(key_of(label))

  plain = plainly(spelling_key(label))

  // An invisible character may have kept two accents out of their usual order.
  key = unicode.nfd(plain)
  proof forms.form_matches_spec(:nfd, plain)
  proof unicode.utf8_round_trips_text(key)
  key
}

// Capitals make no difference to a spelling, so that "milk" isn't a second sign beside "MILK".
// An accent may be a part of its letter, or a character of its own.
fn spelling_key(label: Str) -> Text {
  claim utf8_chars(result) == spelling_of(label)
  claim result == unicode.utf8_of_chars(spelling_of(label))

  folded = unicode.fold_simple(label)
  split = unicode.nfd(folded)
  key = unicode.fold_simple(split)
  proof forms.form_matches_spec(:nfd, folded)
  proof forms.mapping_matches_utf8(:fold, split)
  proof unicode.utf8_round_trips_text(key)
  key
}

fn plainly(text: Str) -> Text {
  claim utf8_chars(result) == as_seen(utf8_chars(text))

  chars = text.char_list()
  var plain = List<Char>()
  for done, char in chars {
    invariant plain.map(each => Int(u32(each))) == as_seen(utf8_chars(text)[..done])

    if not is_invisible(char) { plain.push(plain_form(char)) }
  }

  Text.from_chars(plain)
}

table plain_form(char: Char) -> Char {
  '‘' or '’'               => '\''
  '\u{2010}' or '\u{2011}' => '-'
  else                     => char
}

// The sign for a word without its closing punctuation, which is added if it's new.
fn Book.sign_for(edit self, word: Str) -> Int? {
  claim identical(@sheets, old @sheets)
  claim if is_sound(old self) { is_sound(self) and keeps_signs(old @signs, @signs) }
  claim if is_sound(old self) { adds_no_twin(old @signs, @signs) }
  claim match result {
    none => stem_of(word).size == 0
    some(id) => stem_of(word).size > 0
      and @signs.get(id) is some(sign)
      and key_of(sign.label) == key_of(stem_of(word))
  }

  claim every id, sign in @signs { (old @signs).get(id) == sign or ends_well(sign.label) }

  label = stem(word)
  if label.is_empty() { return none }
  @sign_called(label) else @add_sign(label)
}

// A typed word without the run of sentence punctuation and invisible characters at its end.
fn stem(word: Str) -> Text {
  claim result == stem_of(word)
  claim result.is_empty() or ends_well(result)

  var chars = word.char_list()
  while chars.last() is some(last) and (last is ',' | '.' | '?' | '!' | '…' or is_invisible(last)) {
    invariant without_closing_run(chars.map(char => Int(u32(char))))
      == without_closing_run(utf8_chars(word))

    _ = chars.pop()
  }

  kept = Text.from_chars(chars)
  proof unicode.utf8_round_trips_text(kept)
  kept
}

fn Book.add_sign(edit self, label: Str) -> Int {
  require is_one_word(label)
  claim @signs.get(result) == Sign { id: result, label } and identical(@sheets, old @sheets)
  claim every id: Int {
    id == result or identical(@signs.get(id), (old @signs).get(id))
  }

  claim if is_sound(old self) { not (old @signs).has(result) }
  claim if is_sound(old self) and old @sign_called(label) is none { is_sound(self) }

  id = @new_id()
  @signs[id] = Sign { id, label }
  id
}

// Whether this is one word, with no spaces around it either.
pub fn is_one_word(label: Str) -> Bool { unicode.words(label) == [label] }

fn Book.add_card(edit self, sheet: Size, phrase: Size, sign: Int) {
  claim if is_sound(old self) and (old @signs).has(sign) { is_sound(self) }
  claim differ_only_at(old @sheets, @sheets, sheet, phrase) and identical(@signs, old @signs)
  claim @sheets[sheet].phrases[phrase].cards
    == (old @sheets)[sheet].phrases[phrase].cards + [Card { id: old @next_id, sign }]

  id = @new_id()
  @sheets[sheet].phrases[phrase].add_card(id, sign)
}

pub type LabelProblem = blank | has_space | taken

// Why this sign can't be given this label, if it can't.
pub fn Book.label_problem(self, id: Int, typed: Str) -> LabelProblem? {
  match labels_in(typed) {
    [] => :blank
    [label] => if @is_taken(label, id) { :taken } else { none }
    else => :has_space
  }
}

// An older book may have signs that look alike, and each of those may keep its own label.
fn Book.is_taken(self, label: Str, id: Int) -> Bool {
  claim result
    == (not (@signs.get(id) is some(own) and unicode.folded(own.label) == unicode.folded(label))
      and any other, sign in @signs { other != id and key_of(sign.label) == key_of(label) })

  if @signs.get(id) is some(own) and unicode.equals_no_case(own.label, label) { return false }
  key = match_key(label)
  @signs.any((other, sign) => other != id and match_key(sign.label) == key)
}

pub fn Book.relabel(edit self, id: Int, typed: Str) {
  claim if is_sound(old self) { is_sound(self) }

  // Nothing changes but that sign's label, and it can only become what was typed.
  claim identical(@sheets, old @sheets) and @signs.size == old @signs.size
  claim every other, sign in old @signs {
    @signs.get(other) is some(now)
      and now == Sign { ..sign, label: now.label }
      and (now.label == sign.label or (other == id and labels_in(typed) == [now.label]))
  }

  // A new label can be seen. Unless only its capitals are new, it looks like no other sign's.
  claim if (old @signs).get(id) is some(was) and @signs.get(id) is some(now) and now != was {
    can_be_seen(now.label)
      and (unicode.folded(now.label) == unicode.folded(was.label)
        or every other, sign in @signs { other == id or key_of(sign.label) != key_of(now.label) })
  }

  if @label_problem(id, typed) is none { @set_label(id, labels_in(typed)[0]) }
}

fn Book.set_label(edit self, id: Int, label: Str) {
  require is_one_word(label)
  claim if is_sound(old self) and not old @is_taken(label, id) { is_sound(self) }

  if edit @signs.get(id) is some(sign) { sign.label = label }
}
