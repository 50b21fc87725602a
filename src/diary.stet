// The tenants' bookings, which change their heating for a while.
import json { Json }
import zone
import ./config { Name }
import ./timetable { Celsius, Span }

pub const time_format = "%Y-%m-%dT%H:%M"

pub type Warmth = Celsius where 5 <= it <= 30
pub type Kind = away | warm(Warmth)

// What's asked for. It includes its start, and not its end.
pub data Request { name: Name, kind: Kind, start: Moment, end: Moment } where start < end

pub data Booking { number: Int, request: Request, canceled_at: Moment? = none }

// Whether it's under way or still to come.
pub fn Booking.stands(self, now: Moment) -> Bool { @canceled_at is none and now < @request.end }

// One that has been canceled was in force until then.
pub fn Booking.was_in_force(self, from: Moment, until: Moment) -> Bool {
  end = min(@request.end, @canceled_at else @request.end)
  max(@request.start, from) < min(end, until)
}

pub fn Booking.text(self, local: zone.Zone) -> Text {
  kind: Text = match @request.kind {
    :away => "away"
    :warm(target) => "warm to {target}"
  }

  (from, until) = (time_text(@request.start, local), time_text(@request.end, local))
  "{@number} {@request.name}: {kind} from {from} until {until}"
}

// `Zone.format` would cut short the last day of 9999, which is how people write "for good".
fn time_text(moment: Moment, local: zone.Zone) -> Text {
  zone.format(time_format, moment + 1s * local.offset_at(moment).seconds)
}

// Nothing is ever taken out, so a wrong date can't lose a booking or free its number.
pub type Diary { pub readonly bookings: List<Booking> }
  claim every index, each in @bookings { each.number == index + 1 }

pub Diary is Json { is_saved = true }

pub fn Diary.new() -> Diary { Diary { bookings: [] } }

pub fn Diary.add(edit self, request: Request) -> Booking {
  // It gets a number that no other has had, and the others stay as they are.
  claim result.request == request and (old @bookings).all(each => each.number != result.number)
  claim result.canceled_at is none and @bookings == old @bookings + [result]

  booking = Booking { number: @bookings.size + 1, request }
  @bookings.push(booking)
  booking
}

// Returns false if no booking with that number stands.
pub fn Diary.cancel(edit self, number: Int, now: Moment) -> Bool {
  claim result == (old @bookings).any(each => {
    each.number == number and each.canceled_at is none and now < each.request.end
  })

  // The others stay as they are.
  claim @bookings.size == (old @bookings).size
  claim every index, was in old @bookings {
    @bookings[index]
      == if result and was.number == number { Booking { ..was, canceled_at: now } } else { was }
  }

  index = @bookings.find_where(each => each.number == number and each.stands(now)) else return false
  @bookings[index].canceled_at = now
  true
}

// By start, and then by number.
pub fn Diary.standing(self, now: Moment) -> List<Booking> {
  @bookings.filter(each => each.stands(now)).sorted_by(each => (each.request.start, each.number))
}

// The log's lines for what has been booked or canceled since an earlier reading. With none, they're
// just the bookings that stand.
pub fn Diary.news(self, earlier: read Diary?, local: zone.Zone, now: Moment) -> List<Text> {
  known = earlier else return @standing(now).map(each => "booked: {each.text(local)}")
  var lines = List<Text>()
  for index, each in @bookings {
    was = known.bookings.get(index)
    is_new = was?.request != each.request
    if is_new { lines.push("booked: {each.text(local)}") }
    if each.canceled_at is not none and (is_new or was?.canceled_at is none) {
      lines.push("canceled: {each.text(local)}")
    }
  }

  lines
}

// What time away leaves of a timetable's upcoming spans.
pub fn at_home(spans: [Span], bookings: [Booking], now: Moment) -> List<Span> {
  // A span that's under way keeps its next five minutes, unless its tenant is away in them.
  claim keeps_next_minutes(result, spans, bookings, now)

  // Nothing is left of one that its tenant is away for, and no target is added.
  claim has_only_rests(result, spans, bookings, now)

  var left = copy spans
  for done, each in bookings {
    invariant has_only_rests(left, spans, bookings[..done], now)

    if each.request.kind is :away and each.stands(now) {
      left = timetable.without(left, each.request.start, each.request.end, now)
    }
  }

  left
}

spec fn keeps_next_minutes(left: [Span], spans: [Span], bookings: [Booking], now: Moment) -> Bool {
  every span in spans {
    if has_minutes_left(span, now)
        and not any each in bookings { is_away_in(each, now, now + 5m) } {
      any piece in left { piece.target == span.target and has_minutes_left(piece, now) }
    }
  }
}

spec fn has_minutes_left(span: Span, now: Moment) -> Bool {
  span.start <= now and span.end - now >= 5m
}

spec fn has_only_rests(left: [Span], spans: [Span], bookings: [Booking], now: Moment) -> Bool {
  every piece in left {
    any span in spans {
      piece.is_part_of(span) and not any each in bookings { is_away_for(each, span, now) }
    }
  }
}

// The upcoming spans of extra warmth, as far ahead as a timetable is read.
pub fn warm_spans(bookings: [Booking], local: zone.Zone, now: Moment) -> List<Span> {
  bookings.filter_map(each => {
    Request { kind: :warm(target), start, end, name: _ } = each.request else return none
    if not each.stands(now) or not timetable.is_in_sight(start, local, now) { return none }
    Span { start, end, target }
  })
}

pub spec fn is_away_in(booking: Booking, from: Moment, until: Moment) -> Bool {
  booking.request.kind is :away
    and booking.canceled_at is none
    and booking.request.start < until
    and from < booking.request.end
}

pub spec fn is_away_for(booking: Booking, span: Span, now: Moment) -> Bool {
  is_away_in(booking, now, span.end)
    and booking.request.start <= max(span.start, now)
    and span.end <= booking.request.end
}

// The target of a `warm` that hasn't ended or been canceled.
pub spec fn warmth_of(booking: Booking, now: Moment) -> Celsius? {
  :warm(target) = booking.request.kind else return none
  if booking.canceled_at is none and now < booking.request.end { target } else { none }
}
