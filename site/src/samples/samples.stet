// Made-up leaky apps. Each opens at its suspect, the object or type that should have gone.
import ../heap/snapshot { Snapshot }
import ../subject { Subject }
import ../text/reader { read_snapshot }

pub table Sample | title: Str      | suspect: Str {
  gallery        | "Photo gallery" | "lightbox"
  chat           | "Chat client"   | "#design"
  server         | "API server"    | "/export"
  ticker         | "Stock ticker"  | "QuoteRow"
}

const gallery_text: Str = embed "gallery.txt"
const chat_text: Str = embed "chat.txt"
const server_text: Str = embed "server.txt"
const ticker_text: Str = embed "ticker.txt"
const ticker_rows = 400

pub fn Sample.listing(self) -> Text {
  match self {
    :gallery => gallery_text
    :chat => chat_text
    :server => server_text
    :ticker => ticker_text + List.filled_by(ticker_rows, at => ticker_row(at)).join("")
  }
}

fn ticker_row(at: Int) -> Text {
  """
    row{at} 1.2kB QuoteRow
    onTick{at} 200 closure
    chart{at} {20 + at * 7 % 23}kB Sparkline
    feed -> onTick{at} [{at}]
    onTick{at} -> row{at} this
    rowCache -> row{at} [{at}]
    observer -> row{at} target weak
    row{at} -> chart{at} chart
    row{at} -> glyphs font
    row{at} -> theme theme
    chart{at} -> row{at} owner

    """
}

pub fn Sample.story(self) -> Text {
  match self {
    :gallery => "The lightbox was closed a minute ago, but its full-size photos never went away."
    :chat => "Its user has left #design, #random and #launch, yet memory hasn’t dropped at all."
    :server =>
      "Every request here was answered long ago, but the rows that they read are still around."
    :ticker => "The watchlist has been cleared, but all {ticker_rows} of its rows are still there."
  }
}

pub fn Sample.snapshot(self) -> Frozen<Snapshot> {
  :accepted(snapshot) = read_snapshot(@listing()) else panic("a sample has a mistake")
  snapshot
}

pub fn Sample.subject(self) -> Subject {
  snapshot = @snapshot()
  if snapshot.kinds.has(@suspect) { return :kind(@suspect) }
  :object(
    snapshot.objects.find_where(it => it.name == @suspect) else panic("a sample has no suspect")
  )
}
