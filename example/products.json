[
  {"id": 1, "title": "Notebook", "price": 4.50},
  {"id": 2, "title": "Pen", "price": 2}
]
