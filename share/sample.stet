// A sample as the lab sees it, and which side of a cutoff it's on. The server and the page both
// count by these.
import ./color { Hue, Reading }
import ./cutoff { Point }
import ./verdict { Tally }

// A form shows the message that follows each `where`.
pub type Code = Text
  where not it.is_blank() and it.char_count() <= 24, "Enter a code of up to 24 characters."

pub type Shade = Text
  where not it.is_blank() and it.char_count() <= 60, "Name the shade in up to 60 characters."

pub type Fabric = Text where it.char_count() <= 60, "Name the fabric in up to 60 characters."

// What a technician types.
pub data Details { code: Code, shade: Shade, fabric: Fabric, hue: Hue, reading: Reading }

pub data LabSample { key id: Text, details: Details, tally: Tally, recorded_at: Moment }

pub fn LabSample.point(self) -> Point { Point { reading: @details.reading, tally: @tally } }

// With no cutoff, there's no wrong side.
pub fn LabSample.is_on_wrong_side(self, cutoff: Reading?) -> Bool {
  cutoff is some(line) and @point().disagrees_with(line)
}

pub fn count_wrong(samples: [LabSample], cutoff: Reading?) -> Int {
  samples.count(sample => sample.is_on_wrong_side(cutoff))
}

pub fn count_decided(samples: [LabSample]) -> Int {
  samples.count(sample => sample.tally.has_majority())
}
