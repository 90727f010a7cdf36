// What a text field needs. The browser keeps undo steps for each one, and they'd bring back text
// that was typed for something else unless the field starts afresh. So when you add a field:
//
// - Put it in a view that has `key={subject(id)}`, with the id of its sheet, phrase or sign.
// - If it shows text from the book, and Undo can be pressed while it's in view, give the field
//   itself `key={undoable(id)}`. That covers the first point too.
// - If it saves at each keystroke, pass a `field` to `family.change`.
// - Add it to the table in text_fields.tests.
import ./history
import ./saving

// A sheet, a phrase or a sign in one book. Another book may give its id to something else.
pub type Subject { edition: Int, pub readonly id: Int }

pub fn subject(id: Int) -> Subject { Subject { edition: saving.edition, id } }

// Undo and Redo change a field's text under the browser's steps, so this changes with them too.
pub fn undoable(id: Int) -> (Subject, Int) { (subject(id), history.jumps) }
