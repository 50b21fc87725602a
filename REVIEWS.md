# Reviews

## 2027-01-07, at 7eaf717

### What was tried
- The built program against demo/building.py: exercises, a restart with an edited config, and a data
  folder that's linked, or replaced while in use. Also odd URLs and configs, the first and last
  years, clock changes, files cut short, and 60 bookings at once.
- In the tests' simulated building: exercises with random valve times, overruns and starts, and at
  clock changes, and five days at 2° outdoors with a booking and then a silent thermostat. The last
  ticket's case is mended: the apartment was at 20.1°, against 20.4° without the `away`.

### Bugs
All three were seen on the built program, with demo/building.json and demo/building.py.

**1. Valves that open in the last 30 seconds of their wait are called stuck, and the exercise is
dropped.**
- Input: an `exercise`, every apartment at 22°, and valves that take 4 min 40 s (`VALVE_SECONDS =
  280`), with the default `valve_wait_minutes` of 5. Or valves that take 40 s, with a wait of 1.
- Right answer: the pump runs for five minutes, and the log has `exercise done` and no fault. The
  ticket only gives up on "a valve that hasn't opened in `valve_wait_minutes`", and these had.
- What it did: with all six valves open for 20 s, it logged "the valve hasn't opened" for each and
  then `exercise dropped`, and closed them. The pump never ran, so such a building gets no exercise
  of its pump in any week. With 25 s valves and a wait of 1, the exercise was done.
- Heating has it too (simulated). With 280 s valves, Ada at 19.5° and Bo at 19.7°, and a target of
  20°, both were logged as stuck, and Bo got none of Ada's firing. With 260 s valves they shared it.

**2. A restart with a shorter `pump_overrun_minutes` closes the last valve under the running pump.**
- Input: an overrun of 10, and Flat 1 at 15°. Once it's firing, send SIGTERM, let Flat 1 be at 22°,
  change the overrun to 3, and start the minder again, as the README says to after an edit.
- Right answer: a valve stays open for as long as the pump runs (rule 5 in NOTES.md).
- What it did: it ordered 600 s of pump as it stopped. The new run closed the only open valve 210 s
  later, and the pump had 390 s to run against shut valves. Nothing was logged.

**3. A second minder isn't refused once the data folder has been replaced.** This one is minor.
- Input: while a minder runs, `mv data old; cp -r old data`, as in restoring a backup. Then start
  another with `--data data`.
- Right answer: "another minder is using data" (NOTES.md), since the first goes on saving its ledger
  in the new `data`, and taking its bookings from there.
- What it did: both ran, and the second took the first's firing for "firing without an order".

### For the owner to decide
These follow the rules as they're written, but could hurt a tenant.
- **A `warm` can leave a silent apartment as cold as the `away` in the last ticket did.** The
  simulated apartment had 21° from 07:00 to 22:00, at 2° outdoors, and under three days of records.
  It booked `warm 21` from 03:00 to 04:00, so it needed little of its usual early start, and those
  hours were recorded. Its thermostat went silent that night. Two mornings later it was at 13.8°,
  against 20.4° without the booking. After `warm 24` from 18:00 to 01:00, it was at 15.6°. An `away`
  that ended at midnight had the opposite effect: 25.0°, at the tenant's cost. Should the hours
  after a booking be left out too?
- Valves that all take longer than `valve_wait_minutes` (6 minutes, against 5) heat as usual, but
  the pump is never exercised. This is the open question in NOTES.md.
- A silent apartment with no records, whose only neighbor needs no heat, gets that neighbor's zero.
  It was at 3.4° after two days. The README warns of this.
- A thermostat that keeps giving one reading, such as 18°, fired the boiler for 715 of 720 minutes,
  and no fault was logged.
- One valve that's listed as both `127.0.0.1` and `localhost` had the boiler lit with no valve open.
  The README warns of this too.
- One start with an apartment's name mistyped erases what was learned of it, even if the name is
  then put right. A date that's a month ahead for two minutes costs every apartment its records.
- Replacing bookings.json with an empty list ends a running holiday with no line in the log, and the
  apartment is heated again.

## 2027-01-07, a second review, at 1d149f2

The code hasn't changed since the review above, so its three bugs are still open. This one looked
mostly at devices that are less tidy than the demo's, and at learning over several days.

### What was tried
- The built program against devices that keep or drop their connections, serve one caller at a time,
  trickle, redirect, answer 204 or 503, send extra fields or a huge counter, or have a query in
  their URL. Also `nohup`, a proxy setting, a process that's frozen in a firing, a data folder
  that's deleted in one, 20,000 bookings, odd names, and seven ways to write `TZ`.
- In the tests' simulated building, with rooms that cool toward 2° outdoors: weeks of mornings with
  coarse or noisy thermostats, one false reading, silent apartments that need up to 16 hours of heat
  a day, and a valve that's stuck through two exercises.
- No firing began without an open valve or a whole rest, and every statement added up.

### Bugs
**1. With a thermostat that reads in half or whole degrees, the minder learns too short a warm-up,
and the apartment is cold every morning.**
- Input (simulated): 20° from 07:00 to 22:00, and the default rest, overrun and wait. The apartment
  gains 2° for each hour of heat, and each hour it loses a twentieth of its lead over 2° outdoors.
  Its thermostat rounds to the nearest 0.5°, so it gives readings like the README's `19.5`.
- Right answer: about 20° at 07:00 after a few days, since SPEC.md says that the minder "learns how
  early each apartment must start warming", and nothing asks for a finer thermostat. With readings
  in tenths, the same apartment was at 19.9° from the fifth morning, and learned 49 minutes a degree.
- What it did: on all seven mornings it was at 18.2° to 18.5° at 07:00, and took 55 to 66 minutes
  more to reach even 19.5°. What was learned stayed at 29 or 30 minutes a degree, so it wasn't
  getting better. Whole degrees were as bad.
- Six unlike apartments had it too. On the seventh morning they were at 18.4° to 19.0°, against
  19.9° to 20.2° with tenths.
- The built program shows it in half an hour. Take a room at 20° with a target of 20°, which cools a
  degree in 400 s and warms one in 600 s, and give it the right `"pace": 600` in learned.json. With
  half degrees, two firings took that to 555 and then 502. With tenths it stayed at 600.

**2. A firing is started in the last five minutes of a period.** This one is minor.
- Input (built program): one apartment at 18°, a period of 20° that ends at 17:22, and the default
  rest. Start the minder at 17:10.
- Right answer: no firing. NOTES.md says that an apartment "doesn't start one in the last five
  minutes of a period".
- What it did: it lit the boiler at 17:20:30, and stopped it at 17:22:00. So the boiler had a
  90-second firing, and then owed any neighbor a whole rest.

### For the owner to decide
These break no written rule, but could hurt a tenant.
- **An apartment that's taken out of the config can be left with its valve open for good.** Stop the
  minder while Flat 1 is being heated, remove Flat 1, and start it again. Its valve was never told
  to close, so it shared all of Flat 2's next firing, and Flat 2 paid for it. Nothing was logged.
- **A relay that accepts orders and never lights isn't logged as a fault.** The log only repeated
  "firing for Flat 1" and "the boiler has stopped", as on a normal day, and nobody had any heat.
- **One false reading can heat an apartment for hours** (simulated). It was at 15°, with no period
  until 17:00, and read 0° once at 10:15. It was heated for 126 minutes, to about 20°, and had
  cooled enough to need its early start again.
- A valve that's stuck is logged only once in a run (simulated). The next week's log said just
  `exercise done`, and nothing more was logged when that apartment was at 15° and got no heat.
- A valve that takes 5 s to answer gets its apartment no heat. That's logged, but the README doesn't
  say how soon a device has to answer.
- Stopping a boiler that was fired by hand orders the pump's overrun with every valve shut, though
  an exercise won't run the pump like that.
