Glossary for a letter of 1794

Line 1: Theuerſte Baſe!
  Theuerſte
    1. dear [undated] — teuer (modern), guessed "teuer" by th → t, ending -ste dropped (cost 3)
  Baſe
    1. aunt; any kinswoman [800-1850] — Base (historical), exact entry
    2. mother's sister [800-1900] — Muhme (historical), exact entry, see Muhme
    3. base, in chemistry [from 1830, outside the period] — Base (modern), exact entry

Line 2: Mein Oheim kam bey Sonnenſchein an die Hausthür,
  Mein
    1. my [undated] — mein (modern), exact entry
  Oheim
    1. uncle [800-1900] — Oheim (historical), exact entry
  kam
    1. to come [undated] — kommen (modern), exact entry, see kommen
  bey
    1. by, in [undated] — bei (modern), guessed "bei" by ey → ei (cost 1)
  Sonnenſchein
    compound of Sonnen + ſchein
    Sonnen
      1. sun [undated] — Sonne (modern), guessed "sonne" by link -n dropped (cost 1)
    ſchein
      1. shine [undated] — Schein (modern), exact entry
  an
    1. at, to [undated] — an (modern), exact entry
  die
    1. the [undated] — die (modern), exact entry
  Hausthür
    compound of Haus + thür
    Haus
      1. house [undated] — Haus (modern), exact entry
    thür
      1. door [undated] — Tür (modern), guessed "tür" by th → t (cost 1)

Line 3: und war gar blöde. Itzo iſt er in Cölln.
  und
    1. and [undated] — und (modern), exact entry
  war
    1. to be [undated] — sein (modern), exact entry, see sein
  gar
    1. very [until 1900] — gar (historical), exact entry
    2. cooked [undated] — gar (modern), exact entry
  blöde
    1. shy, timid [1500-1900] — blöde (historical), exact entry
    2. stupid [undated] — blöde (modern), exact entry
    3. frail [until 1600, outside the period] — blöde (historical), exact entry
  Itzo
    1. now [undated] — jetzt (modern), exact entry, see jetzo, see jetzt
  iſt
    1. to be [undated] — sein (modern), exact entry, see sein
  er
    1. he [undated] — er (modern), exact entry
  in
    1. in [undated] — in (modern), exact entry
  Cölln: not found

Not found:
  Cölln (line 3)

Requests used: 98 of 200
