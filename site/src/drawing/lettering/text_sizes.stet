// How much room a text takes. It's placed before the browser has drawn it, so these are estimates.
// There are two of a width, since they have different jobs.

pub const line_height = 15.0

// A label only has to keep clear of things, so this errs on the wide side. It fits the bold labels,
// which are the largest, and has 6 pixels for the rim of paper around them.
pub fn label_width(text: Str) -> F64 { F64(text.char_count()) * 7.4 + 6.0 }

// A support's phrases are set side by side by this, so any excess would show as a gap. It follows
// the font's size, since they may shrink, and includes the space between one phrase and the next.
pub fn phrase_width(phrase: Str, font_size: F64) -> F64 {
  (F64(phrase.char_count()) * 0.55 + 0.4) * font_size
}
