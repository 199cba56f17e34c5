// The names, amounts and times that the other modules share. A range is part of its type, so it's
// checked once, where it's read from a request or from the disk.
import server/store

// The name of a van, a flight or a delegate. It's in lower case, so that one person can't be
// entered twice by two spellings.
pub type Name = Text where is_name(it)

fn is_name(text: Str) -> Bool {
  1 <= text.size <= 64 and text.bytes.all(c => c is 'a'..='z' | '0'..='9' | '-' | '_' | '.')
}

// A time, in minutes since the midnight that begins the board's day. It goes on past 24:00, since
// flights slip into the night.
pub type Time = Int where 0 <= it

pub fn clock_text(time: Time) -> Text { "{(time / 60).zero_pad(2)}:{(time % 60).zero_pad(2)}" }

// A length of time, of up to a day.
pub type Minutes = Int where 1 <= it <= 24 * 60

pub type Count = Int where 0 <= it <= 999

// What a van has room for. Someone in a wheelchair takes a wheelchair space, and no seat.
pub data Room { seats: Count, bags: Count, wheelchairs: Count }

// What a delegate needs of a van.
pub data Needs { bags: Count, uses_wheelchair: Bool }

pub fn Room.has_space_for(self, needs: Needs) -> Bool {
  places = if needs.uses_wheelchair { @wheelchairs } else { @seats }
  places > 0 and needs.bags <= @bags
}

// A run is one trip from the airport. Each van numbers its own from 1, and never reuses a number.
pub data RunId { van: Name, number: Int }

pub RunId is store.Row

pub RunId is Shown {
  fn text(self) -> Text { "{@van}/{@number}" }
}
