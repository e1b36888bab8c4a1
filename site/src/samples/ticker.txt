# A stock ticker, after a scroll through its watchlist. samples.stet adds the rows.

window      48kB  Window root
app         90kB  Dashboard
watchlist   30kB  Watchlist
theme      160kB  Theme
glyphs     900kB  GlyphAtlas
window -> app     app
app -> watchlist  watchlist
app -> theme      theme

# Each row subscribes to the feed, and is remembered by its place in the list.
feed        64kB  PriceFeed
socket     260kB  WebSocket
rowCache     4kB  RowCache
observer     6kB  ResizeObserver
window -> feed         feed
feed -> socket         socket
watchlist -> rowCache  cache
window -> observer     observer
