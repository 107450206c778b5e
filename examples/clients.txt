// What each client does at 100%.
Ana: 250 W
Ben: 4:30 /km
Chloé: 168 bpm, max 188
