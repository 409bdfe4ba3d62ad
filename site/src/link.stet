// A family's link, which is the page's address with the family's number in it.
import ./garden { Seed }

// The family that a link's `family=` names, if it names one.
pub fn family_in(value: Str) -> Seed? {
  spec is_digits = value.size > 0 and every byte in value.bytes { '0' <= byte <= '9' }
  claim (result is not none) == (is_digits and value_of_digits(value.bytes, 10) <= 999_999)
  claim if result is some(seed) { seed == value_of_digits(value.bytes, 10) }
  claim never panics

  Seed.of(try value.bytes.parse_digits(10))
}

// An address without its query and its fragment.
pub fn bare(address: Str) -> Str {
  claim address.starts_with(result) and not result.has('?') and not result.has('#')
  claim result.size == address.size or address[result.size] is '?' | '#'

  address.cut('#').0.cut('?').0
}

const slash = ascii_set("/")

// Where the page is on its site, without its link.
pub fn page_at(address: Str) -> Href? {
  spec path = bare(address)
  spec is_from_a_browser = path.starts_with("/")
    and every byte in path.bytes { byte > ' ' and byte != '\\' }

  // No link is ever stuck in the address, and the path loses nothing but extra slashes.
  claim if is_from_a_browser {
    result is some(page)
      and path.ends_with(page)
      and every at in 0..path.size - page.size { path[at] == '/' }
  }

  // An address that starts with two slashes would name another site.
  Href.on_this_site("/" + bare(address).trim_start_chars(slash))
}

pub fn to_family(seed: Seed, address: Str) -> Text { "{bare(address)}?family={seed}" }

// A friend is never sent to another family, and gets nothing else from the sender's address.
pub proof fn leads_to_its_family(seed: Seed, address: Str) {
  claim to_family(seed, address).cut('?') == (bare(address), some("family={seed}"))
  claim family_in("{seed}") == seed
}
