// The sets of marks that the readers look for, side by side so that their differences show. A stamp
// is a line's time, together with any date that's beside it.
import unicode

pub const spaces = ascii_set(" ")
pub const blanks = ascii_set(" \t")
pub const sentence_ends = ascii_set(".?!")

// Between cells and words.

pub const cell_separators = ascii_set(",;|\t")

// These can only be separators, whereas a comma or a semicolon may be punctuation.
pub const tab_or_bar = ascii_set("\t|")

// A dash, a slash or a dot isn't one, since it joins the parts of a date.
pub const word_breaks = ascii_set(" ,;|\t([)]\"")

// Round a name.

// What's dropped from both ends. A round bracket stays, as in "Sam (Legal)".
pub const padding = ascii_set(" ,;|\t:-~[]<>\"")

// The padding that's skipped on the way to a name. It stops at whatever may open the name, as in
// "<Ann>" and "[IT] Ann".
pub const name_leaders = ascii_set(" ,;|\t:-~]>")

// Unlike padding, these also split a name, to find the level in "app.INFO" or "[main] WARN".
pub const marks_round_level = ascii_set(" .,-([)]")

// Round a stamp.

// What belongs to the stamp, and so isn't part of a name on that side.
pub const stamp_openers = ascii_set(" ([")
pub const stamp_closers = ascii_set(")]\"")

// What ends a date that follows its time, as in "Ann (9:02, 4/1): hello".
pub const date_ends = ascii_set(",;|\t:)]\"")

// What comes between a stamp or a name and the message's text. Alone, these aren't text.
pub const text_leaders = ascii_set(" ,;|\t:)]\"")

// What a look's gap is made of, on each side of the stamp. Quotes aren't part of it, since a CSV
// only has them where they're needed.
pub const gap_before_stamp = ascii_set(" ,;|\t:-([")
pub const gap_after_stamp = ascii_set(" ,;|\t:-)]")

// A zone may be in brackets of its own, or end the stamp's quoted cell.
pub const marks_round_zone = ascii_set("([)]\"")

// Round a time that has no name beside it.

// With only these beside it, a time has its line to itself.
pub const marks_round_time = ascii_set(" \t([)]")

// With only these after it, a time ends its line. An opening bracket would begin more words.
pub const marks_closing_time = ascii_set(" \t)]")

// A remark may have these before its time, as in "~10:30". Any other mark sets off a sender's.
pub const marks_opening_remark = ascii_set("([~")

pub fn has_letter(text: Str) -> Bool { text.char_list().any(unicode.is_letter) }

pub fn is_letter_or_digit(mark: Char) -> Bool { unicode.is_letter(mark) or mark.is_digit() }
