// A ticket is one bicycle's stay in the shop.

pub type CustomerName = Text
  where not it.is_blank() and it.char_count() <= 80, "Enter a name of up to 80 characters."

pub type Bicycle = Text
  where not it.is_blank() and it.char_count() <= 80, "Describe the bicycle in up to 80 characters."

pub data Ticket { customer: CustomerName, bicycle: Bicycle, checked_in: Moment }
