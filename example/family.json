{
  "time_zone": "Europe/London",
  "parents": ["Mum", "Dad"],
  "relatives": ["Grandma"],
  "activities": [
    {"name": "fun"},
    {"name": "games", "inside": "fun"},
    {"name": "video", "inside": "fun"},
    {"name": "homework"}
  ],
  "children": [
    {
      "name": "Maya",
      "allowances": [
        {"activity": "screen", "school_day": 120, "day_off": 180, "carry": {"per_day": 20, "per_week": 60}},
        {"activity": "fun", "school_day": 90, "day_off": 150, "carry": {"per_day": 20, "per_week": 60}},
        {"activity": "games", "school_day": 45, "day_off": 90, "carry": {"per_day": 10, "per_week": 30}}
      ],
      "school": {
        "terms": [{"first": "2027-01-04", "last": "2027-03-25"}],
        "holidays": [{"first": "2027-02-15", "last": "2027-02-19"}]
      },
      "bedtime": {"from": "21:30", "until": "08:00"},
      "school_night_bedtime": {"from": "20:30", "until": "07:00"},
      "free_hours": [
        {"activity": "homework", "on": ["school_days"], "from": "16:00", "until": "18:00"},
        {"activity": "video", "on": ["saturday"], "from": "09:00", "until": "10:00"}
      ],
      "bonuses": [
        {"date": "2027-01-07", "activity": "games", "minutes": 15},
        {"date": "2027-01-08", "activity": "video", "minutes": 45, "past_bedtime_by": "Dad"}
      ]
    },
    {
      "name": "Leo",
      "allowances": [{"activity": "screen", "school_day": 45, "day_off": 45}],
      "bedtime": {"from": "19:00", "until": "07:00"}
    }
  ]
}
