# A chat client. Its user has left three rooms, and is only in #general.

# The client, and its open connection.
window   48kB  Window root
socket   64kB  WebSocket root
client  210kB  ChatClient
emoji   2.8MB  SpriteSheet
unread    2kB  WeakMap
window -> client    client
client -> socket    socket
client -> emoji     emoji
client -> unread    unread
client -> #general  room

# The room that is open.
#general           8kB  Room
general.history  1.9MB  Message[]
general.view     1.2MB  div
general.files    3.1MB  Blob[]
general.handler    200  closure
socket -> general.handler         onMessage
general.handler -> #general       this
#general -> general.history       history
#general -> general.view          view
general.view -> #general          room
general.history -> general.files  files
general.history -> emoji          emoji
unread -> #general                key weak

# This room was left, but never unsubscribed.
#random           8kB  Room
random.history  2.6MB  Message[]
random.view     1.5MB  "Detached div"
random.files    4.8MB  Blob[]
random.handler    200  closure
socket -> random.handler        onMessage
random.handler -> #random       this
#random -> random.history       history
#random -> random.view          view
random.view -> #random          room
random.history -> random.files  files
random.history -> emoji         emoji
unread -> #random               key weak

# Nor did this one, and a tooltip still points at its view.
#design            8kB  Room
design.history   3.4MB  Message[]
design.view      2.2MB  "Detached div"
design.files    11.6MB  Blob[]
design.handler     200  closure
tooltip            6kB  Tooltip
socket -> design.handler        onMessage
design.handler -> #design       this
#design -> design.history       history
#design -> design.view          view
design.view -> #design          room
design.history -> design.files  files
design.history -> emoji         emoji
unread -> #design               key weak
client -> tooltip               tooltip
tooltip -> design.view          anchor

# Nor did this one, and its history was once logged to the console.
#launch           8kB  Room
launch.history  1.4MB  Message[]
launch.view     800kB  "Detached div"
launch.files    2.5MB  Blob[]
launch.handler    200  closure
console          16kB  DevTools root
socket -> launch.handler        onMessage
launch.handler -> #launch       this
#launch -> launch.history       history
#launch -> launch.view          view
launch.view -> #launch          room
launch.history -> launch.files  files
launch.history -> emoji         emoji
unread -> #launch               key weak
console -> launch.history       log[0]

# One video was posted in two of the rooms, so neither retains it.
demo.mp4  7.5MB  Blob
design.files -> demo.mp4  [0]
random.files -> demo.mp4  [0]
