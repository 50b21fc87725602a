# Notes

## Rules that must always hold
They hold whenever a booking begins, ends or is canceled, and through an exercise, even one that's
dropped or cut off by a restart.

1. The boiler is never asked to fire without a valve confirmed open.
2. The boiler gets its minimum rest between firings, even across a restart.
3. The whole minutes charged to the apartments add up exactly to the minutes fired.
4. Nobody is charged a whole minute more or less than their share.
5. The last open valve isn't closed while the boiler may be firing or the pump running, even across
   a restart with an edited config.
6. An apartment isn't left cold because a neighbor's valve is stuck, or because its thermostat is
   silent, as far as the README's guess can tell.
7. A silent apartment is never heated by a record that's over eight days old.
8. Data folders that earlier releases wrote still open, with their charges and learning.
9. No booking lowers an apartment's target below its setback, or changes another apartment's target.
10. A booking or cancellation that was confirmed is never lost, through restarts, power cuts or
    commands that run at the same moment, and no number is used twice in a data folder.
11. An exercise never fires the boiler, adds to anyone's charge, or counts as heat in what's learned
    or recorded.
12. A boiler that's seen not to have lit is logged.

## Other rules
The config
- The refusal of a URL shows nothing that comes before its last @, which could be a password.

Heating
- An apartment that's only sharing a firing goes without, if that ends before its valve is open.
- The boiler isn't lit for a period or a `warm` with under five minutes left, even for a silent
  apartment. One that has been waiting is then judged by its other targets as if it hadn't been. A
  firing that's under way goes on.
- The time that an early start allows for the valve is `valve_wait_minutes`.
- The time for each degree moves halfway to each unbroken warm-up of a degree or more, or of 0.8° if
  that came twice as fast as expected. One warm-up can at most halve or double it. A warm-up that
  gets ahead of time is still finished.
- A thermostat's step is the smallest change in its readings during a warm-up. If that's over 0.1°,
  the rise counts for one step less, so a coarse thermostat errs toward starting early. The 0.8° go
  by the readings, and a rise of one such step teaches nothing.
- A new run can't know how long the pump was last told to run. So once the boiler has been out for
  this run's `pump_overrun_minutes`, a minder that has given it no other order tells the pump to
  stop, unless a valve is confirmed open. The last valve isn't closed until the boiler accepts an
  order.
- A firing ends when no valve that wants heat is confirmed open, even if one is still opening. It
  also ends when the boiler goes out by itself, or after two rounds in a row in which it couldn't be
  renewed.
- A time that the clocks repeat means its first turn, and one that they skip comes an hour later.

Bookings
- A TIME is written just as in `2099-01-10T08:00`, and CELSIUS as in `19` or `19.5`. A time is fixed
  by the command's own time zone when it's booked, and one that the clocks skip is printed as the
  time that it became.
- A mistake in the command or the config (2) is reported ahead of one in the folder (1). A damaged
  ledger refuses all four commands, as it does `statement`.
- Each part of a period that an `away` leaves is a period of its own. A `warm`, like a period, isn't
  warmed for before the previous day.
- The minder logs each booking and cancellation once. When it starts, it logs the bookings that
  haven't ended or been canceled.
- Bookings that take over 20 seconds to read count as unreadable, which is logged once.
- bookings.json keeps the bookings that have ended or been canceled, so moving a damaged one away
  begins the numbers again.

The exercise
- It's dropped when an apartment is chosen for heating, and not in advance. A small need that's
  waiting for a neighbor's firing doesn't drop it. The firing doesn't wait for the other valves to
  close.
- It's also dropped if it isn't over in `valve_wait_minutes` plus `pump_overrun_minutes` plus ten
  minutes.
- The pump is ordered for at most `pump_overrun_minutes` at a time, and only with a valve confirmed
  open and the boiler out. After a drop or a stop, it runs until that order ends, or a new run stops
  it.
- The pump's five minutes are put off if they'd end before the overrun of a firing or of a start.
- An order to the pump that gets no answer holds a firing back until 30 seconds have passed, since
  it could still arrive and put the burner out.
- Setting the date over a minute past its time skips the week, and setting it back doesn't repeat
  the latest exercise unless the minder is restarted.

Silent thermostats
- A reading only counts if it's between -40° and 60°.
- A silent apartment's heat comes at the start of each hour, and a restart may repeat it. Its 20
  minutes end early if the period or the `warm` does, and don't depend on the temperature.
- If it's owed under five minutes, it only gets them in a firing that's under way, or in a
  neighbor's. If a record owes it more, that lights the boiler even in the hour's last five minutes.
- Unordered firing counts toward what a silent apartment is owed, for each round in which the
  apartment is chosen for heating, its valve is confirmed open and the boiler reports that it's
  firing. It isn't learned from or recorded.
- A record's eight days run from the end of its hour, or from when it's first loaded if it was saved
  with no date. One that's dated in the future isn't used. Setting the date forward ages the
  records, and setting it back while the minder runs doesn't undo that.
- An hour's record leaves out any heat that was given while the thermostat was silent. The hour is
  recorded unless:
  - The thermostat worked for under 55 minutes of it.
  - The apartment was kept waiting in it for longer than `min_rest_minutes` plus
    `valve_wait_minutes`, counted over one call for heat.
  - At its end, the valve is logged as not having closed. That lasts until the valve says "closed",
    even if it's told to open meanwhile.
  - One of the apartment's bookings was in force in it, even one that has since been canceled. A
    `--from` in the past doesn't undo the records that have already been made.
  - The apartment had heat in it while a `warm` that was still to come called for some.
  - An `away` kept the apartment from an early start in it: at some moment it wasn't to be heated,
    but would have been for a period still to come, in a firing of its own or in a neighbor's that
    was under way.

Faults
- A valve is stuck if it doesn't say "open" in the first round that begins `valve_wait_minutes`
  after it was told to open, which is up to 30 seconds more.
- A valve is logged once if it still answers "open" or "moving" to an order to close,
  `valve_wait_minutes` or more after the first one, answered or not, since it was last told to open
  or said "closed". It's logged again when it next says "closed". A restart begins this afresh.
- A boiler that's found firing without an order is logged, stopped and rested.
- `ignition: the boiler didn't light` is logged once if the first report after an accepted order to
  light shows no firing and no gain on the counter. The minder tries again after each rest.
  `ignition: working again` takes a report of `firing` that follows an order, and not a gain alone.
  A restart begins this afresh. A signal before that first report stops the boiler a second late.
- A disk that can't be written, or takes over five seconds to save, is logged, and the heating goes
  on. A damaged ledger.json or learned.json stops the minder from starting, until it's mended or
  moved away.

Statements
- `statement` exits with 1 if its folder is missing or has no ledger, and says so. It only says that
  nothing was recorded if the ledger doesn't have that month.
- Firing belongs to the local month in which it was read from the boiler. A month's last part of a
  minute is charged to nobody.
- An apartment pays for a firing, ordered or not, while its valve is confirmed open for heating. One
  that's only stuck open or being exercised doesn't count. When there are none, or the minder can't
  see, the last payers pay for five more minutes at most, even across a restart. All the apartments
  share the rest equally, and any firing that begins with no such valve.
- Spare minutes go to the shares that lost most in rounding, and in a tie to the one listed first.
- A counter that goes back, or gains over five minutes more than the time that passed, is logged and
  that jump is charged to nobody. After a restart that time runs from the last reading that was
  saved, and an idle boiler's is saved only hourly.
- Firing that a failing disk and then a restart left unrecorded is shared like unordered firing.
- Charges and learning go by an apartment's name, so a new name starts afresh.
