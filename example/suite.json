{ "rent": 4200, "rooms": ["Corner", "Garden", "Loft", "Street", "Nook"] }
