// A family's link, which is the page's address with the family's number in it.
import ./garden { Seed }

// The family that a link's `family=` names, if it names one.
pub fn family_in(value: Str) -> Seed? { Seed.of(try value.bytes.parse_digits(10)) }

// An address without its query and its fragment.
pub fn bare(address: Str) -> Str { address.cut('#').0.cut('?').0 }

pub fn to_family(seed: Seed, address: Str) -> Text { "{bare(address)}?family={seed}" }
