// The need of an apartment whose thermostat is silent. Each hour's heat comes at its start, so
// silent apartments share their firings. Time away is ignored, since this guess is all that stands
// against frost.
import ./demand { Need }
import ./diary { Booking }
import ./pattern { Hour }
import ./timetable { Span }

// What it gets in each hour of its timetable, if nobody has a recent record.
const heat_without_pattern = 20m

// The least that it gets in each hour of a `warm`.
const heat_when_booked = 20m

// Whether any period, or any `warm`, touches this hour. They're `ending` if none of them has enough
// time left to be worth a firing.
pub type Cover = absent | ending | lasting

// What the guess for the current hour goes by.
pub data Guess {
  recorded: Duration?,  // its own recent record, or failing that its neighbors'
  periods: Cover,
  warmth: Cover,
  had: Duration,  // the heat that it has had in this hour
}

// `is_under_way` is whether it's calling for heat from a boiler that's already alight.
pub fn Guess.need(self, is_under_way: Bool) -> Need {
  if @owed(cover => cover is not :absent) <= 0s { return :satisfied }
  is_worth_firing = @owed(cover => cover is :lasting) >= demand.shortest_firing
  if is_worth_firing or is_under_way { :pressing } else { :small }
}

fn Guess.owed(self, counts: fn(Cover) -> Bool) -> Duration {
  usual = @recorded else if counts(@periods) { heat_without_pattern } else { 0s }
  due = if counts(@warmth) { max(usual, heat_when_booked) } else { usual }
  due - @had
}

pub fn cover_by_periods(upcoming: [Span], hour: Hour, now: Moment) -> Cover {
  cover_by(upcoming, span => span.start < hour.start + 1h, span => span.end - now)
}

pub fn cover_by_warmth(bookings: [Booking], hour: Hour, now: Moment) -> Cover {
  cover_by(bookings, each => is_warmth_in(each, hour, now), each => each.request.end - now)
}

fn is_warmth_in(booking: Booking, hour: Hour, now: Moment) -> Bool {
  booking.request.kind is :warm(_)
    and booking.stands(now)
    and booking.request.start < hour.start + 1h
}

fn cover_by<T>(items: [T], touches_hour: fn(T) -> Bool, time_left: fn(T) -> Duration) -> Cover {
  if not items.any(touches_hour) { return :absent }
  is_lasting = items.any(each => touches_hour(each) and time_left(each) >= demand.shortest_firing)
  if is_lasting { :lasting } else { :ending }
}
