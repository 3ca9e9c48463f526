// A plate, as it's saved.
import time
import ../share/occasions { Occasion }

// A form shows the message that follows each `where`.
pub type OrderName = Text
  where not it.is_blank() and it.char_count() <= 80, "Name the order, in up to 80 characters."

pub type Message = Text
  where not it.is_blank() and it.char_count() <= 300,
    "Say which plate this is, in up to 300 characters."

// Relatives see the message but not the name, which is likely to have a spelling in it.
pub data Order { name: OrderName, message: Message, firing_day: time.Date? = none }

// The account ids of the two relatives who spell a plate.
pub data Spellers { first: Text, second: Text } where first != second

pub fn Spellers.has(self, id: Str) -> Bool { id == @first or id == @second }

pub data Plate { occasion: Occasion, order: Order, painter_id: Text, spellers: Spellers }
