// The numbers in a phone's query. They may have any number of digits, which an Int would refuse.
import ./listing { ListingNumber }
import ./update { least_allowance, most_allowance }

// A number that's too large comes out as the largest Size, which is beyond any allowance or ad.
fn read_digits(digits: Str) -> Size? { digits.bytes.parse_size_clamped() }

// What a phone sends as `bytes`. If it can afford more than one update holds, it gets the rest by
// asking again.
pub type Offer { pub readonly spelling: Text, pub readonly allowance: Int }
  claim parsed_int(@spelling) is some(offered) and @allowance == min(offered, 65_536)

pub type Affordable = Offer where it.allowance >= least_allowance, "must be at least 200"

pub Offer is Shown {
  fn text(self) -> Text { @spelling }
}

pub Offer is FromText {
  misfit = "has to be an integer"

  // It may have a sign. A negative one is read so that it can be refused as too small.
  fn read(text: Str) -> Offer? {
    claim if result is some(offer) { offer.spelling == text }
    claim if parsed_int(text) is some(offered) and offered > 0 { result is not none }

    offered: Int = if text.starts_with("-") {
      try text.to_int()
    } else {
      try read_digits(text.trim_prefix("+"))
    }

    Offer { spelling: text, allowance: min(offered, most_allowance) }
  }
}

// What a phone sends as each `open`. It has no sign.
pub type Positive = Text
  where read_digits(it) is some(n) and n > 0, "must be a positive whole number"

// Returns none if it's too large to be any ad's number.
pub fn to_listing_number(sent: Positive) -> ListingNumber? {
  ListingNumber.of(try read_digits(sent))
}
