window  48kB   Window root
cache   2kB    Map
viewer  12kB
photo   4.5MB  Bitmap

window -> cache
window -> viewer
cache  -> photo  entry
viewer -> photo  current weak
