// Made-up leaky apps. Each opens at its suspect, the object that should have gone.
import ../heap/snapshot { ObjectId, Snapshot }
import ../text/reader { read_snapshot }

pub table Sample | title: Str      | suspect: Str {
  gallery        | "Photo gallery" | "lightbox"
  chat           | "Chat client"   | "#design"
  server         | "API server"    | "/export"
}

const gallery_text: Str = embed "gallery.txt"
const chat_text: Str = embed "chat.txt"
const server_text: Str = embed "server.txt"

pub fn Sample.listing(self) -> Text {
  match self {
    :gallery => gallery_text
    :chat => chat_text
    :server => server_text
  }
}

pub fn Sample.story(self) -> Text {
  match self {
    :gallery => "The lightbox was closed a minute ago, but its full-size photos never went away."
    :chat => "Its user has left #design, #random and #launch, yet memory hasn’t dropped at all."
    :server =>
      "Every request here was answered long ago, but the rows that they read are still around."
  }
}

pub fn Sample.snapshot(self) -> Frozen<Snapshot> {
  :accepted(snapshot) = read_snapshot(@listing()) else panic("a sample has a mistake")
  snapshot
}

pub fn Sample.suspect_id(self) -> ObjectId {
  @snapshot().objects.find_where(it => it.name == @suspect) else panic("a sample has no suspect")
}
