// The names and numbers that people enter. A form shows the message that follows each `where`.

// A distance, or a place on the river, to a tenth of a mile. Mile numbers rise downstream.
pub type Miles = Decimal(1)

// A `where`'s message can't name a constant, so the two below write these out.
pub const max_miles = 3_000
pub const max_people = 200

pub type RiverMile = Miles where 0 <= it <= max_miles, "Enter a mile from 0 to 3,000, such as 12.5."
pub type People = Int where 1 <= it <= max_people, "Enter from 1 to 200 people."

pub type Name = Text
  where not it.is_blank() and it.char_count() <= 60, "Enter a name of up to 60 characters."

pub type Remark = Text where it.char_count() <= 200, "Keep this to 200 characters."

// Somewhere that a day on the water starts or ends.
pub data Place { name: Name, mile: RiverMile }
