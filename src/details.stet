// Who a recipient is, and where their money goes. Details are kept exactly as they were typed.
import json { Json }
import unicode

// Latin letters only, as on a Mexican identity card. That also keeps out another alphabet's
// look-alikes, which would pass for a spelling fix to the eye.
pub type NamePart = Text
  where is_name_part(it),
    "must have 1 to 100 characters: Latin letters, with any spaces, hyphens, periods or apostrophes"

// Some people have only one surname.
pub data Name { given_names: NamePart, first_surname: NamePart, second_surname: NamePart? = none }

// The payout network decides what these look like, so they're only compared, and never parsed.
pub type Label = Text where is_line(it, 200), "must be one line of 1 to 200 characters"

pub type Destination = pickup_location(Label) | deposit_reference(Label)

pub data Details { name: Name, destination: Destination }

pub Name is Json
pub Destination is Json
pub Details is Json

// What a request has to send to save details. Older rows may have a destination that's blank to
// the eye, and they still have to be read and confirmed, so Label itself can't ask for this.
pub type NewLabel = Label where is_legible(it), "must have one of A to Z, a to z or 0 to 9"
pub type NewDestination = pickup_location(NewLabel) | deposit_reference(NewLabel)
pub data NewDetails is Json { name: Name, destination: NewDestination }

pub fn NewDetails.stored(self) -> Details {
  // main.stet's rules about what a request sent rely on this changing nothing.
  claim result.name == @name
  claim match (@destination, result.destination) {
    (:pickup_location(sent), :pickup_location(kept)) => kept == sent
    (:deposit_reference(sent), :deposit_reference(kept)) => kept == sent
    else => false
  }

  Details {
    name: @name,
    destination: match @destination {
      :pickup_location(label) => :pickup_location(label)
      :deposit_reference(label) => :deposit_reference(label)
    },
  }
}

fn is_name_part(text: Str) -> Bool {
  text.char_count() <= 100
    and text.chars.any(c => is_latin_letter(c))
    and text.chars.all(c => is_latin_letter(c) or is_accent(c) or c is ' ' | '-' | '.' | '\'' | '’')
}

fn is_latin_letter(c: Char) -> Bool { unicode.is_letter(c) and unicode.script(c) is :latin }

// Some keyboards send an accent as a character of its own, after its letter.
fn is_accent(c: Char) -> Bool { c is '\u{300}'..='\u{36f}' }

pub fn is_line(text: Str, max_chars: Int) -> Bool {
  text.char_count() <= max_chars
    and not text.is_blank()
    and text.chars.all(c => unicode.is_printable(c))
}

// Unicode has letters and symbols that show as nothing, so only ASCII counts.
pub fn is_legible(text: Str) -> Bool { text.bytes.any(byte => byte.is_letter() or byte.is_digit()) }
