// A garden as a file, which anyone may have edited by hand.
import json
import ./garden { Garden }
import ./varieties { Fault }

pub type Refusal = damaged | faulty_row(Fault)

pub fn write(garden: Garden) -> Text { json.encode(garden) }

pub fn open(text: Str) -> Garden {
  // A file opens, just as it's written, exactly if it's undamaged. A faulty row is hers to mend.
  spec written = json.try_decode<Garden>(text)
  claim succeeds == (written is some(found) and found.has_ids_to_spare())
  claim if succeeds { written == result }

  opened = json.try_decode<Garden>(text) else fail Refusal.damaged
  if not opened.has_ids_to_spare() { fail Refusal.damaged }
  if varieties.first_fault(opened) is some(fault) { fail Refusal.faulty_row(fault) }
  opened
}
