{
  "line_metres": 120,
  "pickers": [
    {"name": "Cy", "speed": 1.3, "pick_seconds": 4},
    {"name": "Ann", "speed": 0.6, "pick_seconds": 8, "breaks": [{"at": 600, "seconds": 300}]},
    {"name": "Bo", "speed": 0.9, "pick_seconds": 6, "dead_batteries": [{"at": 1210, "seconds": 120}]}
  ],
  "radio": {"loss_percent": 15, "repeat_percent": 5, "max_delay_seconds": 0.5},
  "shelves": [
    {"item": "apples", "at": 4},
    {"item": "bananas", "at": 10},
    {"item": "carrots", "at": 16},
    {"item": "onions", "at": 22},
    {"item": "bread", "at": 28},
    {"item": "bagels", "at": 34},
    {"item": "rice", "at": 40},
    {"item": "pasta", "at": 46},
    {"item": "beans", "at": 52},
    {"item": "soup", "at": 58},
    {"item": "coffee", "at": 64},
    {"item": "tea", "at": 70},
    {"item": "cereal", "at": 76},
    {"item": "butter", "at": 82},
    {"item": "cheese", "at": 88},
    {"item": "yogurt", "at": 94},
    {"item": "milk", "at": 100, "stock": 2},
    {"item": "eggs", "at": 106},
    {"item": "peas", "at": 112},
    {"item": "sorbet", "at": 118}
  ],
  "orders": [
    {"name": "#101", "items": {"onions": 1, "soup": 1, "cereal": 1, "yogurt": 1}},
    {"name": "#102", "items": {"bananas": 2, "pasta": 1, "soup": 1, "tea": 2, "eggs": 1}},
    {"name": "#103", "items": {"bagels": 2, "rice": 2, "beans": 2, "sorbet": 1}},
    {"name": "#104", "items": {"onions": 3, "bagels": 2, "pasta": 1, "coffee": 2, "cereal": 1, "milk": 2}},
    {"name": "#105", "items": {"rice": 2, "soup": 3, "butter": 3, "milk": 1, "peas": 1, "sorbet": 2}},
    {"name": "#106", "items": {"bananas": 3, "carrots": 2, "beans": 1, "cheese": 1, "sorbet": 1}},
    {"name": "#107", "items": {"bagels": 3, "rice": 2, "beans": 1, "tea": 2, "cheese": 1}},
    {"name": "#108", "items": {"onions": 2, "pasta": 1, "beans": 2, "sorbet": 3}},
    {"name": "#109", "items": {"bananas": 2, "carrots": 1, "soup": 2, "tea": 2}},
    {"name": "#110", "items": {"carrots": 3, "bread": 2, "rice": 1, "soup": 2, "butter": 3}},
    {"name": "#111", "items": {"apples": 1, "bananas": 2, "bagels": 2, "pasta": 2, "coffee": 1, "tea": 3}},
    {"name": "#112", "items": {"bananas": 1, "onions": 1, "rice": 1, "butter": 1}},
    {"name": "#113", "items": {"apples": 1, "bananas": 2, "pasta": 3, "coffee": 1, "yogurt": 3, "eggs": 1}},
    {"name": "#114", "items": {"bananas": 1, "butter": 3, "cheese": 3, "yogurt": 1}},
    {"name": "#115", "items": {"apples": 2, "bananas": 2, "rice": 1, "butter": 1, "yogurt": 1, "peas": 3}},
    {"name": "#116", "items": {"bananas": 3, "onions": 1, "bread": 3, "coffee": 3, "peas": 1}},
    {"name": "#117", "items": {"bagels": 3, "rice": 2, "soup": 3, "coffee": 1, "peas": 2}},
    {"name": "#118", "items": {"carrots": 1, "rice": 3, "beans": 1, "cereal": 2, "yogurt": 1}},
    {"name": "#119", "items": {"cereal": 3, "cheese": 1, "yogurt": 1, "peas": 1}},
    {"name": "#120", "items": {"apples": 3, "onions": 1, "beans": 1, "cereal": 1}},
    {"name": "#121", "items": {"coffee": 3, "yogurt": 1, "eggs": 1, "sorbet": 1}},
    {"name": "#122", "items": {"apples": 2, "onions": 1, "bread": 1, "beans": 2, "yogurt": 2, "sorbet": 1}},
    {"name": "#123", "items": {"rice": 2, "cereal": 3, "cheese": 1, "eggs": 3}},
    {"name": "#124", "items": {"carrots": 3, "onions": 3, "tea": 1, "butter": 1, "sorbet": 2}}
  ]
}
