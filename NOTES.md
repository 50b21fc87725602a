# Notes

## Open questions about the spec
- **How are the devices reached?** The spec names no hardware. Each thermostat, each valve and the
  boiler's relay is taken to be a small HTTP service on the building's own network.
- **How is a shared firing divided?** Equally among the apartments whose valves were confirmed open
  at the time, whatever their size.
- **May a restart delay the heating?** It does: every start begins with one whole rest, since neither
  the date nor the disk can be trusted to say when the boiler last stopped.

## Rules that must always hold
1. The boiler is never asked to fire without a valve confirmed open.
2. The boiler gets its minimum rest between firings, even across a restart.
3. The whole minutes charged to the apartments add up exactly to the minutes fired.
4. Nobody is charged a whole minute more or less than their share.
5. The last open valve isn't closed while the boiler may be firing or the pump running.
6. An apartment isn't left cold because a thermostat is silent or a neighbor's valve is stuck.
