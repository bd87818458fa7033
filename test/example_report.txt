9 documents became 18 rows in 6 tables. 2 values did not fit.
1 reference declared, 1 not declared, 1 likely rename.

Values that did not fit
-----------------------
users.zip: 1 value is a number, where the tables take a string
  document 3: 94110
orders.items[].qty: 1 value is a string, where the tables take a 64-bit integer
  document 2, row 3 of orders_items: "two"

References
----------
orders.userId -> users._id

References that were not declared
---------------------------------
orders.items[].productId -> products.id
  1 value does not resolve, such as 7

Likely renames
--------------
users.name (3 rows) -> users.fullName (2 rows)
  the names are similar
  to read them as one: SELECT coalesce("full_name", "name") FROM "users";

Suggested decisions
-------------------
merge users.fullName users.name as full_name

Tables
------
orders: 2 rows from orders, a collection
  id         integer    2 filled  orders.id
  user_id    text       2 filled  orders.userId
  placed_at  timestamp  2 filled  orders.placedAt
  ship_city  text       1 filled  orders.ship.city
products: 2 rows from products, a collection
  id     integer  2 filled  products.id
  title  text     2 filled  products.title
  price  real     2 filled  products.price
users: 5 rows from users, a collection
  id         text  5 filled  users._id
  name       text  3 filled  users.name
  zip        text  4 filled  users.zip
  joined     date  5 filled  users.joined
  phone      text  1 filled  users.phone
  full_name  text  2 filled  users.fullName
orders_items: 3 rows from orders.items[], a list
  product_id  integer  3 filled  orders.items[].productId
  qty         integer  2 filled  orders.items[].qty
users_tags: 3 rows from users.tags[], a list
  value  text  3 filled  users.tags[]
users_visits: 3 rows from users.visits.*, an object whose keys are data
  _key   date     3 filled  users.visits.(key)
  value  integer  3 filled  users.visits.*
