// How a running minder takes up the bookings, and heats by them.
import zone
import server/scenarios {
  Peers, becomes_true, power_loss, read_file, set_disk_fault, wait, write_file,
}
import ./building { Building, Flat }
import ./helpers {
  FewMinutes, RoundSecond, book_ok, edit_config, hourly_heat, is_firing, listing, log_lines,
  pass_minutes, recorded, start_bookable, start_firing, start_minder, try_canceling, with_building,
}

with scenarios, Peers = Building {}

test "a tenant who's away isn't heated, and comes home to a warm apartment" {
  with_building(count: 2, () => {
    _ = start_bookable()
    book_ok("away Ada --until 2027-03-01T11:00")
    wait(1m)
    Peers.flats[0] = Flat { celsius: 17.0, minutes_per_degree: 20.0 }
    Peers.flats[1].celsius = 19.0
    pass_minutes(50)
    expect Peers.flats[0].heated == 0s and Peers.flats[1].celsius > 20.2
    pass_minutes(69)
    expect Peers.flats[0].celsius >= 20.0
  })
}

test "extra warmth is ready on time, shares its firing, and is charged as usual" {
  with_building(count: 2, () => {
    Peers.flats[0].minutes_per_degree = 20.0
    Peers.flats[1].celsius = 19.8
    _ = start_bookable()
    book_ok("warm Ada 22 --from 2027-03-01T10:00 --until 2027-03-01T10:30")
    pass_minutes(24)
    expect Peers.firings == 0
    pass_minutes(36)
    expect Peers.flats[0].celsius >= 22.0 and Peers.flats[1].celsius > 20.2

    pass_minutes(30)
    Peers.flats[0].celsius = 20.5
    pass_minutes(15)
    expect Peers.firings == 1
    for index, ticks in recorded(3).ticks.values() {
      expect (1s * ticks / 60 - Peers.flats[index].fair_share).abs() <= 1m
    }
  })
}

test "a silent apartment is heated though its tenant is away, and for warmth until it's canceled" {
  with_building(from: "10:00", to: "11:00", count: 1, () => {
    Peers.flats[0].is_silent = true
    _ = start_bookable()
    book_ok("away Ada --until 2027-03-02T09:00")
    book_ok("warm Ada 19 --from 2027-03-01T12:45 --until 2027-03-01T15:00")
    expect hourly_heat(4) == [0, 20, 0, 20]
    expect try_canceling(2).exit_code == 0
    expect hourly_heat(1) == [0]
  })
}

// ## Taking them up

// Of the log's lines, only those that begin "booked: " or "canceled: " have this.
const booked_or_canceled = "ed: "

test "each booking and cancellation is taken up within a minute, with no rest, and logged once" (
  second: RoundSecond,
) {
  with_building(count: 1, () => {
    Peers.flats[0].valve_travel = 0s
    minder = start_minder()
    pass_minutes(5)
    wait(1s * second)
    book_ok("warm Ada 25 --until 2027-03-01T12:00")
    expect becomes_true(1m, () => Peers.flats[0].opened_at is not none)
    expect becomes_true(31s, is_firing)
    wait(1s * second)
    expect try_canceling(1).exit_code == 0
    expect becomes_true(1m, () => not is_firing())

    pass_minutes(2)
    line = "1 Ada: warm to 25.0 from 2027-03-01T09:05 until 2027-03-01T12:00"
    expect log_lines(minder, booked_or_canceled) == ["booked: {line}", "canceled: {line}"]
  })
}

test "a firing that a neighbor still wants goes on through bookings and cancellations" {
  with_building(count: 2, () => {
    Peers.flats[1].celsius = 15.0
    minder = start_firing()
    book_ok("away Bo --until 2027-03-02T09:00")
    pass_minutes(2)
    expect Peers.flats[1].opened_at is none

    // These two come between one reading and the next.
    book_ok("away Ada --from 2027-03-02T09:00 --until 2027-03-03T09:00")
    for number in [2, 1] { expect try_canceling(number).exit_code == 0 }
    pass_minutes(3)
    expect Peers.flats[1].is_open(Clock.monotonic()) and is_firing() and Peers.firings == 1
    expect log_lines(minder, booked_or_canceled).size == 4
  })
}

test "bookings outlast a power cut, and one whose name has left the config does nothing" {
  with_building(count: 3, () => {
    _ = start_bookable()
    for name in ["Ada", "Bo"] { book_ok("away {name} --until 2027-03-02T09:00") }
    power_loss()
    expect try_canceling(2).exit_code == 0
    book_ok("warm Cy 30 --until 2027-03-02T09:00")

    edit_config((edit file) => file.apartments[2].name = "Di")
    for index in [0, 1] { Peers.flats[index].celsius = 19.0 }
    minder = start_minder()
    pass_minutes(10)
    expect Peers.flats.map(flat => flat.heated > 0s)[..3] == [false, true, false]
    expect log_lines(minder, booked_or_canceled).size == 2
  })
}

type Unreadable = damaged | denied | hung

fn Unreadable.begin(self) {
  match self {
    :damaged => write_file("data/bookings.json", "\{")
    :denied => scenarios.main_host().edit_disk(disk => disk.denied = ["data/bookings.json"])
    :hung => set_disk_fault(:stalled("data/bookings.json"))
  }
}

test "while the bookings can't be read, the last ones hold, or the timetables after a restart" {
  trouble = each(Unreadable.all)
  with_building(count: 1, () => {
    var minder = start_bookable()
    book_ok("away Ada --until 2027-03-02T09:00")
    saved = read_file("data/bookings.json") else panic("it has been saved")
    wait(1m)
    trouble.begin()
    Peers.flats[0].celsius = 15.0
    pass_minutes(10)
    expect Peers.firings == 0 and minder.stderr().count("reading the bookings") == 1

    minder.signal(:term)
    expect minder.wait_for_exit(5s) == 0
    minder = start_minder()
    pass_minutes(10)
    expect is_firing() and minder.stderr().count("reading the bookings") == 1

    set_disk_fault(:ok)
    scenarios.main_host().edit_disk(disk => disk.denied = [])
    write_file("data/bookings.json", saved)
    expect becomes_true(1m, () => not is_firing())
    expect minder.stderr().contains("reading the bookings: working again")
  })
}

// ## Safety

type Lead = Int where -3 <= it <= 3
data Spell { is_for_second: Bool, lead: Lead, lasts: FewMinutes }
type BookingEvent = away(Spell) | warm(Spell) | cancel(FewMinutes) | restart

fn Spell.words(self, command: Str, celsius: Str) -> Text {
  from = Clock.now() + 1m * @lead
  times = [from, max(from, Clock.now()) + 1m * @lasts].map(at => zone.format("%Y-%m-%dT%H:%M", at))
  name = if @is_for_second { "Bo" } else { "Ada" }
  "{command} {name} {celsius} --from {times[0]} --until {times[1]}"
}

// Ada is too cold for her timetable, and Bo only for a booking. The building checks every order.
test "the boiler's rules hold whenever bookings begin, end or are canceled" (
  events: [(BookingEvent, RoundSecond); 8],
) {
  set_time_limit(120s)
  with_building(count: 2, () => {
    Peers.flats[0] = Flat { celsius: 17.0, minutes_per_degree: 1000.0 }
    Peers.flats[1] = Flat { minutes_per_degree: 1000.0, valve_travel: 100s }
    var minder = start_bookable()
    pass_minutes(3)
    for (event, second) in events {
      match event {
        :away(spell) => book_ok(spell.words("away", ""))
        :warm(spell) => book_ok(spell.words("warm", "22"))
        :cancel(number) => {
          is_listed = listing().stdout.lines().any(line => line.starts_with("{number} "))
          expect try_canceling(number).exit_code == if is_listed { 0 } else { 1 }
        }
        :restart => {
          minder.signal(:kill)
          minder = start_minder()
        }
      }

      wait(1m)
      wait(2s * second)
    }

    pass_minutes(18)
    expect is_firing() and Peers.flats[1].opened_at is none
  })
}
