// The waste that a ticket allows for, at a pass or at the binder.
import json { Json, RawJson }
import ./pile { Count }

// `setup` is in pieces fed in, or in sets at the binder.
pub data Allowance { setup: Count? = none, percent: Percent? = none }

pub Allowance is Json { null_is_none = false }

pub data Percent { hundredths: Hundredths }

type Hundredths = Int where 0 <= it <= 9999
type TwoPlaces = Decimal(2)

// A Decimal field would also accept a number in quotes.
pub Percent is StandIn {
  rejection = "must be a number from 0 to 99.99, in hundredths"

  fn stand_in(self) -> RawJson { json.encode_raw(TwoPlaces.units(@hundredths)) }

  fn from_stand_in(take value: RawJson) -> Percent? {
    if value.text().starts_with(`"`) { return none }
    number = try json.try_decode<TwoPlaces>(value.text())
    Percent { hundredths: try Hundredths.of(number.units) }
  }
}
