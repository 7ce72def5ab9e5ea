// An artwork, and who owns it.
import ./shares { Holdings }

// A form shows the message that follows each `where`.
pub type Title = Text
  where not it.is_blank() and it.char_count() <= 120, "Enter a title of up to 120 characters."

pub type Artist = Text
  where not it.is_blank() and it.char_count() <= 120, "Enter a name of up to 120 characters."

pub type Caption = Text where it.char_count() <= 120, "Keep this to 120 characters."

// What a museum would print beside the work. The year is text, since it may be "c. 1910".
pub data Label { title: Title, artist: Artist, year: Caption = "", medium: Caption = "" }

pub data Artwork { label: Label, added_at: Moment, holdings: Holdings }

pub fn Artwork.total_shares(self) -> Int { @holdings.values().sum() }
