{
  "week": 21,
  "weekly_cap": 1,
  "levels": ["new-voices", "genre-shelf", "front-page"],
  "genres": ["fantasy", "romance", "mystery"],
  "slots": [
    {"id": "banner", "level": "front-page"},
    {"id": "fantasy-pick", "level": "genre-shelf", "genres": ["fantasy"]},
    {"id": "romance-pick", "level": "genre-shelf", "genres": ["romance"]},
    {"id": "debut", "level": "new-voices", "is_trial": true},
    {"id": "sidebar", "level": "new-voices"}
  ],
  "books": [
    {"id": "salt-crown", "author": "ann", "genres": ["fantasy"], "chapter_weeks": [9, 14, 19]},
    {"id": "salt-heir", "author": "ann", "genres": ["fantasy"], "chapter_weeks": [17, 19]},
    {"id": "night-ferry", "author": "bo", "genres": ["mystery"], "chapter_weeks": [3, 12, 18]},
    {"id": "paper-moons", "author": "cy", "genres": ["romance"], "chapter_weeks": [6, 13, 20]},
    {"id": "iron-orchard", "author": "di", "genres": ["fantasy"], "chapter_weeks": [2, 11]},
    {"id": "tea-and-ash", "author": "ed", "genres": ["romance"], "chapter_weeks": [18, 19]},
    {"id": "ninth-tide", "author": "flo", "genres": ["fantasy"], "chapter_weeks": [5, 17]}
  ],
  "promises": [
    {"id": "contract-7", "book": "night-ferry", "level": "front-page", "first_week": 16, "last_week": 20},
    {"id": "contract-9", "book": "ninth-tide", "level": "genre-shelf", "first_week": 19, "last_week": 24}
  ],
  "features": [
    {"book": "iron-orchard", "level": "new-voices", "week": 12, "readers": {"reached": 900, "kept": 90}},
    {"book": "ninth-tide", "level": "new-voices", "week": 15, "readers": {"reached": 1100, "kept": 176}},
    {"book": "paper-moons", "level": "new-voices", "week": 17, "readers": {"reached": 800, "kept": 232}},
    {"book": "salt-crown", "level": "new-voices", "week": 18, "readers": {"reached": 1200, "kept": 420}},
    {"book": "night-ferry", "level": "front-page", "week": 20},
    {"book": "salt-crown", "level": "genre-shelf", "week": 20, "readers": {"reached": 3000, "kept": 900}},
    {"book": "paper-moons", "level": "genre-shelf", "week": 20, "readers": {"reached": 2500, "kept": 500}},
    {"book": "tea-and-ash", "level": "new-voices", "week": 20, "readers": {"reached": 1000, "kept": 310}},
    {"book": "ninth-tide", "level": "new-voices", "week": 20}
  ]
}
