// A sample as the lab sees it, with its reading.
import ./color { Hue, Reading }
import ./verdict { Tally }

// A form shows the message that follows each `where`.
pub type Code = Text
  where not it.is_blank() and it.char_count() <= 24, "Enter a code of up to 24 characters."

pub type Shade = Text
  where not it.is_blank() and it.char_count() <= 60, "Name the shade in up to 60 characters."

pub type Fabric = Text where it.char_count() <= 60, "Name the fabric in up to 60 characters."

// What a technician types.
pub data Details { code: Code, shade: Shade, fabric: Fabric, hue: Hue, reading: Reading }

pub data LabSample { key id: Text, details: Details, tally: Tally, recorded_at: Moment }
