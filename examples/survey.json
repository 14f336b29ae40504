{
  "engineer": {"name": "Dana Reyes", "email": "dana@poles.example"},
  "attachers": [
    {"name": "Acme Cable", "email": "plant@acme.example"},
    {"name": "Valley Telephone", "email": "poles@valleytel.example"},
    {"name": "City Signals", "email": "signals@city.example"},
    {"name": "Bright Fiber", "email": "build@bright.example"}
  ],
  "new_attacher": "Bright Fiber",
  "spacing": 12,
  "safety_gap": 40,
  "poles": [
    {"number": "P-101", "usable_from": 216, "usable_to": 300, "lowest_power": 310, "attachments": [
      {"owner": "Acme Cable", "height": 246},
      {"owner": "Valley Telephone", "height": 228}
    ]},
    {"number": "P-102", "usable_from": 216, "usable_to": 300, "lowest_power": 310, "attachments": [
      {"owner": "City Signals", "height": 264},
      {"owner": "Acme Cable", "height": 244},
      {"owner": "Valley Telephone", "height": 222}
    ]},
    {"number": "P-103", "usable_from": 216, "usable_to": 300, "lowest_power": 284, "attachments": [
      {"owner": "City Signals", "height": 244},
      {"owner": "Acme Cable", "height": 232},
      {"owner": "Valley Telephone", "height": 220}
    ]},
    {"number": "P-104", "usable_from": 216, "usable_to": 300, "lowest_power": 282, "attachments": [
      {"owner": "Acme Cable", "height": 234},
      {"owner": "Valley Telephone", "height": 222}
    ]}
  ]
}
