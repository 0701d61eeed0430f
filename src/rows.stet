// The rows that the server saves. state.stet puts them in tables.
import time
import ../share/weights { Grams }
import ./calendar

// A form shows the message that follows each `where`.
pub type Name = Text
  where not it.is_blank() and it.char_count() <= 60, "Enter a name of up to 60 characters."

pub type Phone = Text where it.char_count() <= 30, "Keep the number to 30 characters."
pub type Remark = Text where it.char_count() <= 100, "Keep this to 100 characters."
pub type Message = Text where it.char_count() <= 1_000, "Keep this to 1,000 characters."
pub type Nights = Int where 1 <= it <= 30, "Choose from 1 to 30 nights."
pub type Quantity = Int where 1 <= it <= 99, "Choose a number from 1 to 99."

// A household that lends gear and sends hikers. An account may be a parent in several.
pub data Family { name: Name, phone: Phone = "", parent_ids: List<Text> = [] }

pub type Age = child | adult
pub data Hiker { family_id: Text, name: Name, age: Age }

pub data Trip {
  name: Name,
  starts_on: time.Date,
  nights: Nights = 1,
  message: Message = "",
  is_shared_out: Bool = false,
  has_set_off: Bool = false,
  is_own_gear_first: Bool = false,
}

// Packs are often weighed on the morning itself, so a trip's lists stay open through its first day,
// unless a leader says that it has set off.
pub fn Trip.has_left(self, now: Moment) -> Bool { @has_set_off or calendar.today(now) > @starts_on }

// One hiker's part in one trip. The limit covers their own pack and the shared gear together.
pub data Pack { is_coming: Bool = true, limit: Grams? = none, own_grams: Grams? = none }

// How much shared gear the hiker can take in all.
pub fn Pack.allowance(self) -> Size {
  // The rules rest on this function, so only these claims would notice a mistake in it.
  claim if result > 0 {
    @is_coming and @limit is some(most) and @own_grams is some(own) and own + result <= most
  }

  claim if @is_coming and @limit is some(most) and @own_grams is some(own) { own + result >= most }

  if not @is_coming { return 0 }
  limit = @limit else return 0
  own_grams = @own_grams else return 0
  max(0, limit - own_grams)
}

// A line on a trip's gear list, such as three stoves.
pub data Need {
  trip_id: Text,
  name: Name,
  wanted: Quantity,
  remark: Remark = "",
  is_adults_only: Bool = false,
}

// Who has an item. Once its trip has left, that may be a family alone, as when it goes home in
// their car. It then has no hiker, and counts toward nobody's limit.
pub data Carrier { hiker_id: Text?, family_id: Text }

// Whether "a family has it", as the page puts it.
pub fn Carrier.is_family(self) -> Bool { @hiker_id is none }

// One thing that a family has lent to fill a need.
pub data Item {
  trip_id: Text,
  need_id: Text,
  lender_id: Text,
  label: Remark = "",
  grams: Grams,
  carrier: Carrier? = none,
  is_returned: Bool = false,
}

// Whether another family has to give this back to its lender.
pub fn Item.is_owed(self) -> Bool {
  @carrier is some(carrier) and carrier.family_id != @lender_id and not @is_returned
}

// Whether it needs a carrier. One that's home again doesn't, even if its carrier has since left the
// school. A waiting item is only called unplaced once the trip's gear has been shared out.
pub fn Item.is_waiting(self) -> Bool { @carrier is none and not @is_returned }

// Who carried what just before a "Start over", and what it weighed. It may name loans and hikers
// that have since gone.
pub data EarlierPlan {
  hiker_ids: Map<Text, Text>,       // By item id. An item that had no carrier isn't here.
  grams: Map<Text, Grams> = Map(),  // By item id. It's empty in a plan that an older release saved.
}
