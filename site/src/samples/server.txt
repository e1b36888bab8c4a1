# An API server whose cache holds on to far more than its answers.

# The process, its server and its database pool.
global      96kB  Object root
eventLoop   12kB  Handles root
modules    4.6MB  ModuleCache
server     340kB  HttpServer
router     180kB  Router
pool       2.4MB  DatabasePool
metrics    720kB  Metrics
global -> modules    require
eventLoop -> server  listening
modules -> router    routes.js
modules -> pool      db.js
modules -> metrics   metrics.js
server -> router     handler

# The cache is a doubly linked list that is held at both ends.
cache     4kB  LruCache
entry1  420kB  CacheEntry
entry2  610kB  CacheEntry
entry3  1.3MB  CacheEntry
entry4   90kB  CacheEntry
entry5  880kB  CacheEntry
entry6  240kB  CacheEntry
entry7  330kB  CacheEntry
router -> cache   cache
cache -> entry1   newest
cache -> entry7   oldest
entry1 -> entry2  next
entry2 -> entry1  previous
entry2 -> entry3  next
entry3 -> entry2  previous
entry3 -> entry4  next
entry4 -> entry3  previous
entry4 -> entry5  next
entry5 -> entry4  previous
entry5 -> entry6  next
entry6 -> entry5  previous
entry6 -> entry7  next
entry7 -> entry6  previous

# Each entry keeps the request that filled it, and with that all the rows that were read.
/orders         18kB  Request
orders.rows    3.2MB  Row[]
/search         18kB  Request
search.rows    5.6MB  Row[]
/export         18kB  Request
export.rows   14.2MB  Row[]
/cart           18kB  Request
cart.rows      1.1MB  Row[]
/reports        18kB  Request
reports.rows   7.9MB  Row[]
/users          18kB  Request
users.rows     2.4MB  Row[]
/stock          18kB  Request
stock.rows     2.9MB  Row[]
entry1 -> /orders         request
/orders -> orders.rows    rows
/orders -> pool           db
entry2 -> /search         request
/search -> search.rows    rows
/search -> pool           db
entry3 -> /export         request
/export -> export.rows    rows
/export -> pool           db
entry4 -> /cart           request
/cart -> cart.rows        rows
/cart -> pool             db
entry5 -> /reports        request
/reports -> reports.rows  rows
/reports -> pool          db
entry6 -> /users          request
/users -> users.rows      rows
/users -> pool            db
entry7 -> /stock          request
/stock -> stock.rows      rows
/stock -> pool            db

# The metrics remember the slowest request, and weakly the latest.
metrics -> /export  slowest
metrics -> /orders  latest weak
