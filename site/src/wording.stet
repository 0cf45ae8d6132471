// Words that several parts of the page share.
import ./rules/planting { Cage }

pub fn days(count: Int) -> Text { count.with_noun("day", "days") }

pub fn cage_letter(cage: Cage) -> Text { "ABCDEFGH"[cage..cage + 1] }
