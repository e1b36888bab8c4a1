# A photo gallery, a minute after its lightbox was closed.

# The page, and the app that runs in it.
window      48kB  Window root
timers       2kB  TimerQueue root
app        120kB  Gallery
listeners    4kB  EventListeners
analytics  900kB  Tracker
window -> app        app
window -> listeners  listeners
window -> analytics  analytics

# The grid of thumbnails is on screen, under a banner.
grid           640kB  GridView
banner          90kB  BannerView
relayout         200  closure
harbor.thumb   310kB  ImageBitmap
glacier.thumb  280kB  ImageBitmap
market.thumb   350kB  ImageBitmap
dunes.thumb    260kB  ImageBitmap
app -> grid            grid
app -> banner          banner
grid -> app            app
listeners -> relayout  scroll
relayout -> grid       this
banner -> dunes.jpg    photo
grid -> harbor.thumb   [0]
grid -> glacier.thumb  [1]
grid -> market.thumb   [2]
grid -> dunes.thumb    [3]

# The lightbox left a resize listener behind, and its slideshow is still ticking.
lightbox   36kB  Lightbox
onResize    200  closure
slideshow   120  Interval
nextSlide   200  closure
listeners -> onResize   resize
onResize -> lightbox    this
timers -> slideshow     [0]
slideshow -> nextSlide  callback
nextSlide -> lightbox   self
analytics -> lightbox   lastView weak
lightbox -> grid        opener weak

# It has its own elements, which are no longer in the document.
overlay     180kB  "Detached div"
zoomCanvas  3.7MB  "Detached canvas"
lightbox -> overlay    element
overlay -> zoomCanvas  firstChild
zoomCanvas -> overlay  parentNode
overlay -> lightbox    controller

# It also has every photo that it showed, at full size. The banner shares the last of them.
slides            1kB  Array
harbor.jpg       24kB  Photo
harbor.pixels   6.2MB  ImageBitmap
glacier.jpg      24kB  Photo
glacier.pixels  8.3MB  ImageBitmap
market.jpg       24kB  Photo
market.pixels   5.1MB  ImageBitmap
dunes.jpg        24kB  Photo
dunes.pixels    4.4MB  ImageBitmap
lightbox -> slides             slides
lightbox -> market.jpg         current
slides -> harbor.jpg           [0]
harbor.jpg -> harbor.pixels    bitmap
harbor.jpg -> harbor.thumb     preview
slides -> glacier.jpg          [1]
glacier.jpg -> glacier.pixels  bitmap
glacier.jpg -> glacier.thumb   preview
slides -> market.jpg           [2]
market.jpg -> market.pixels    bitmap
market.jpg -> market.thumb     preview
slides -> dunes.jpg            [3]
dunes.jpg -> dunes.pixels      bitmap
dunes.jpg -> dunes.thumb       preview

# A finished upload is a cycle that only a weak reference leads to, so it is garbage already.
upload       12kB  Upload
uploadBody  2.1MB  Blob
analytics -> upload   lastUpload weak
upload -> uploadBody  body
uploadBody -> upload  owner
