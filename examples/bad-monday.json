{
  "from": "2027-01-11 00:00",
  "until": "2027-01-12 04:00",
  "network": {"max_delay": 2, "loss_percent": 5, "repeat_percent": 5},
  "regions": [
    {"name": "Tokyo", "utc_offset": "+09:00", "manager": "Emi", "people": [
      {"name": "Aiko", "shifts": ["Mon-Fri 08:00-17:00"], "skills": ["payments", "db"], "limit": 4},
      {"name": "Ren", "shifts": ["Mon-Fri 08:00-17:00"], "skills": ["network", "hsm"], "limit": 3}
    ]},
    {"name": "Bengaluru", "utc_offset": "+05:30", "manager": "Meera", "people": [
      {"name": "Dev", "shifts": ["Mon-Fri 12:00-20:30"], "skills": ["payments", "db"], "limit": 4},
      {"name": "Priya", "shifts": ["Mon-Fri 12:00-20:30"], "skills": ["network"], "limit": 2}
    ]},
    {"name": "Lisbon", "utc_offset": "+00:00", "manager": "Luís", "people": [
      {"name": "Inês", "shifts": ["Mon-Fri 07:00-16:00"], "skills": ["network"], "limit": 3,
       "silent": [{"from": "2027-01-11 07:00", "until": "2027-01-11 08:00"}]},
      {"name": "Tomás", "shifts": ["Mon-Fri 09:00-18:00"], "skills": ["hsm", "db"], "limit": 2}
    ]},
    {"name": "Recife", "utc_offset": "-03:00", "manager": "Rafa", "people": [
      {"name": "Bia", "shifts": ["Mon-Fri 11:00-21:00"], "skills": ["payments", "db"], "limit": 4},
      {"name": "Caio", "shifts": ["Mon-Fri 11:00-21:00"], "skills": ["network"], "limit": 2}
    ]}
  ],
  "incidents": [
    {"name": "card-declines", "group": "checkout", "holder": "Aiko", "skills": ["payments"], "effort": 2,
     "opened": "2027-01-11 05:10", "due": "2027-01-11 17:10",
     "notes": [
       {"at": "2027-01-11 05:30", "text": "One card in ten is declined."},
       {"at": "2027-01-11 07:06", "text": "Don't retry: that charges twice."}
     ],
     "responded": "2027-01-11 16:30", "resolved": "2027-01-12 02:15"},
    {"name": "orders-db-lag", "group": "checkout", "holder": "Aiko", "skills": ["db"],
     "opened": "2027-01-11 06:20", "due": "2027-01-12 06:20"},
    {"name": "vpn-drops", "holder": "Ren", "skills": ["network"],
     "opened": "2027-01-11 06:00", "due": "2027-01-11 10:00", "resolved": "2027-01-11 09:25"},
    {"name": "signing-key", "holder": "Ren", "skills": ["hsm"],
     "opened": "2027-01-11 06:45", "due": "2027-01-11 08:45",
     "responded": "2027-01-11 09:20", "resolved": "2027-01-11 11:00"}
  ],
  "outages": [
    {"region": "Bengaluru", "from": "2027-01-11 13:50", "until": "2027-01-11 15:20"}
  ],
  "link_faults": [
    {"sender": "Recife", "receiver": "Tokyo", "from": "2027-01-11 23:04", "until": "2027-01-11 23:45", "delay": 30}
  ]
}
