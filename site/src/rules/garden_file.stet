// A garden as a file, which anyone may have edited by hand.
import json
import ./garden { Garden }

pub fn write(garden: Garden) -> Text { json.encode(garden) }

pub fn open(text: Str) -> Garden? {
  // A file opens, just as it's written, exactly if it's undamaged. A faulty row is hers to mend.
  spec written = json.try_decode<Garden>(text)
  claim (result is not none) == (written is some(found) and found.has_ids_to_spare())
  claim result is none or result == written

  opened = try json.try_decode<Garden>(text)
  if opened.has_ids_to_spare() { opened } else { none }
}
