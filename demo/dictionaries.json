{
  "historical": [
    {"headword": "Base", "senses": [{"meaning": "aunt; any kinswoman", "from": 800, "to": 1850}], "see": ["Muhme"]},
    {"headword": "blöde", "senses": [{"meaning": "frail", "to": 1600}, {"meaning": "shy, timid", "from": 1500, "to": 1900}]},
    {"headword": "gar", "senses": [{"meaning": "very", "to": 1900}]},
    {"headword": "itzo", "see": ["jetzo"]},
    {"headword": "jetzo", "see": ["jetzt"]},
    {"headword": "Muhme", "senses": [{"meaning": "mother's sister", "from": 800, "to": 1900}], "see": ["Base"]},
    {"headword": "Oheim", "senses": [{"meaning": "uncle", "from": 800, "to": 1900}]}
  ],
  "modern": [
    {"headword": "an", "senses": [{"meaning": "at, to"}]},
    {"headword": "Base", "senses": [{"meaning": "base, in chemistry", "from": 1830}]},
    {"headword": "bei", "senses": [{"meaning": "by, in"}]},
    {"headword": "blöde", "senses": [{"meaning": "stupid"}]},
    {"headword": "die", "senses": [{"meaning": "the"}]},
    {"headword": "er", "senses": [{"meaning": "he"}]},
    {"headword": "gar", "senses": [{"meaning": "cooked"}]},
    {"headword": "Haus", "senses": [{"meaning": "house"}]},
    {"headword": "ist", "see": ["sein"]},
    {"headword": "jetzt", "senses": [{"meaning": "now"}]},
    {"headword": "kam", "see": ["kommen"]},
    {"headword": "kommen", "senses": [{"meaning": "to come"}]},
    {"headword": "mein", "senses": [{"meaning": "my"}]},
    {"headword": "Schein", "senses": [{"meaning": "shine"}]},
    {"headword": "sein", "senses": [{"meaning": "to be"}]},
    {"headword": "Sonne", "senses": [{"meaning": "sun"}]},
    {"headword": "teuer", "senses": [{"meaning": "dear"}]},
    {"headword": "Tür", "senses": [{"meaning": "door"}]},
    {"headword": "in", "senses": [{"meaning": "in"}]},
    {"headword": "und", "senses": [{"meaning": "and"}]},
    {"headword": "war", "see": ["sein"]}
  ]
}
