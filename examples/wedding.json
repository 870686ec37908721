{
  "title": "Casamento de Inês e Tiago, Salão Atlântico",
  "guests": 164,
  "outline": [[0, 0], [27, 0], [27, 13], [23, 18], [8, 18], [8, 14], [0, 14]],
  "pillars": [
    {"at": [8, 5], "diameter": 0.6},
    {"at": [20, 5], "diameter": 0.6},
    {"at": [20, 12], "size": [0.6, 0.6]}
  ],
  "dance_floor": {"at": [14, 15], "size": [6, 6]},
  "kitchen": {"at": [0, 11.5], "width": 1.4},
  "exits": [
    {"at": [14, 0], "width": 2},
    {"at": [25, 15.5], "width": 1.6}
  ],
  "tables": [
    {"diameter": 1.8, "seats": 10, "count": 14},
    {"size": [2.4, 0.9], "seats": 8, "count": 6}
  ]
}
