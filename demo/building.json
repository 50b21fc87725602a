{
  "boiler": "http://127.0.0.1:8750/boiler",
  "min_rest_minutes": 1,
  "pump_overrun_minutes": 1,
  "apartments": [
    {
      "name": "Flat 1",
      "thermostat": "http://127.0.0.1:8750/thermostat/1",
      "valve": "http://127.0.0.1:8750/valve/1",
      "timetable": [
        {"days": ["mon", "tue", "wed", "thu", "fri", "sat", "sun"], "from": "00:00", "to": "00:00", "celsius": 20}
      ]
    },
    {
      "name": "Flat 2",
      "thermostat": "http://127.0.0.1:8750/thermostat/2",
      "valve": "http://127.0.0.1:8750/valve/2",
      "timetable": [
        {"days": ["mon", "tue", "wed", "thu", "fri", "sat", "sun"], "from": "00:00", "to": "00:00", "celsius": 20}
      ]
    },
    {
      "name": "Flat 3",
      "thermostat": "http://127.0.0.1:8750/thermostat/3",
      "valve": "http://127.0.0.1:8750/valve/3",
      "timetable": [
        {"days": ["mon", "tue", "wed", "thu", "fri"], "from": "06:30", "to": "08:30", "celsius": 20.5},
        {"days": ["mon", "tue", "wed", "thu", "fri"], "from": "17:30", "to": "22:30", "celsius": 20.5},
        {"days": ["sat", "sun"], "from": "08:00", "to": "23:00", "celsius": 21}
      ]
    },
    {
      "name": "Flat 4",
      "thermostat": "http://127.0.0.1:8750/thermostat/4",
      "valve": "http://127.0.0.1:8750/valve/4",
      "timetable": [
        {"days": ["mon", "tue", "wed", "thu", "fri", "sat", "sun"], "from": "06:45", "to": "22:00", "celsius": 19}
      ]
    },
    {
      "name": "Flat 5",
      "thermostat": "http://127.0.0.1:8750/thermostat/5",
      "valve": "http://127.0.0.1:8750/valve/5",
      "timetable": [
        {"days": ["mon", "tue", "wed", "thu", "fri"], "from": "22:00", "to": "02:00", "celsius": 19.5}
      ]
    },
    {
      "name": "Flat 6",
      "thermostat": "http://127.0.0.1:8750/thermostat/6",
      "valve": "http://127.0.0.1:8750/valve/6",
      "timetable": []
    }
  ]
}
