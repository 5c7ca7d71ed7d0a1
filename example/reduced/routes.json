[
  {"name": "Ruta 12", "operator": "Autobuses", "typical_km": 4},
  {"name": "Metro", "operator": "Metro", "lines": [
    {"Estadio": 0, "Centro": 4, "Mercado": 6},
    {"Universidad": 0, "Centro": 2}
  ]},
  {"name": "Cable 1", "operator": "Teleférico", "lines": [{"Mercado": 0, "Mirador": 2}]}
]
