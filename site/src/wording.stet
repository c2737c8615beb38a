// Words that several screens use.
import ../../src/tournaments { Listing }

// As in "1st" or "22nd".
pub fn ordinal(rank: Int) -> Text {
  ending = match rank % 10 {
    _ if rank / 10 % 10 == 1 => "th"
    1 => "st"
    2 => "nd"
    3 => "rd"
    else => "th"
  }

  "{rank}{ending}"
}

pub fn entry_count(listing: Listing) -> Text { listing.entry_count.with_noun("entry", "entries") }

pub const no_champion = "This season has no champion, since none of its tournaments gave points."
