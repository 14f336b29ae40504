{
  "engineer": {"name": "Dana Reyes", "email": "dana@poles.example"},
  "attachers": [
    {"name": "Acme Cable", "email": "plant@acme.example"},
    {"name": "Valley Telephone", "email": "poles@valleytel.example"},
    {"name": "Bright Fiber", "email": "build@bright.example"}
  ],
  "new_attacher": "Bright Fiber",
  "poles": [
    {"number": "P-1",
     "usable_from": 216, "usable_to": 300, "lowest_power": 310, "attachments": [
      {"owner": "Acme Cable", "height": 242},
      {"owner": "Valley Telephone", "height": 222}
    ]},
    {"number": "P-2", "span_from": "P-1",
     "usable_from": 216, "usable_to": 300, "lowest_power": 310, "attachments": [
      {"owner": "Acme Cable", "height": 264},
      {"owner": "Valley Telephone", "height": 222}
    ]},
    {"number": "P-3", "span_from": "P-2",
     "usable_from": 216, "usable_to": 300, "lowest_power": 310, "attachments": [
      {"owner": "Acme Cable", "height": 266},
      {"owner": "Valley Telephone", "height": 222}
    ]},
    {"number": "T-1", "span_from": "P-2",
     "usable_from": 216, "usable_to": 300, "lowest_power": 275, "attachments": [
      {"owner": "Acme Cable", "height": 230},
      {"owner": "Valley Telephone", "height": 218}
    ]}
  ]
}
