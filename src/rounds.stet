// The saved bookings.
part of state

// Both keys are in capitals, so that neither depends on case.
pub data BookingIndexes { id: store.Index<Text>, code: store.Index<Text> }

pub BookingIndexes is store.Indexes<Int, Booking> {
  fn add_keys(edit self, _number: Int, booking: Booking) {
    @id.add_unique(booking.guide.id.upper_ascii())
    @id.add_unique(booking.walker.id.upper_ascii())
    @code.add_unique(booking.guide.code)
    @code.add_unique(booking.walker.code)
  }
}

// Returns the booking's number, which counts from 1.
pub fn State.book(edit self, take booking: Booking) -> Int {
  (guide, walker) = (booking.guide.id.upper_ascii(), booking.walker.id.upper_ascii())
  if guide == walker or [guide, walker].any(id => @bookings.count_by(it => it.id, id) > 0) {
    fail Rejection.taken
  }

  number = @bookings.size() + 1
  @bookings.insert(number, booking)
  number
}

pub fn State.booking(self, number: Int) -> Booking {
  @bookings.get(number) else panic("bookings are numbered without gaps, and never removed")
}
