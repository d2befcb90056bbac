{
  "from": "2027-01-11 00:00",
  "until": "2027-01-11 20:00",
  "regions": [
    {"name": "Tokyo", "utc_offset": "+09:00", "manager": "Emi",
     "people": [{"name": "Aiko", "shifts": ["09:00-17:00"], "limit": 3}]},
    {"name": "Lisbon", "utc_offset": "+00:00", "manager": "Luis",
     "people": [{"name": "Bo", "shifts": ["07:00-16:00"], "limit": 3}]}
  ],
  "incidents": [
    {"name": "vpn", "holder": "Aiko", "opened": "2027-01-11 06:00", "due": "2027-01-11 10:00",
     "responded": "2027-01-11 09:00"}
  ]
}
