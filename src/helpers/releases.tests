// Starts the server on the files that an earlier release saved. Each release has a folder in
// test/old_data/ and its tests in src/old_data/, under the last number that it had in saved/.
import server/scenarios { TestClient, anonymous, day, move_clock, set_peer, start, wait }
import ../account { signed_in }
import ../collection
import ../main { play_on }
import ../people { id_of }
import ../statements { Statement }
import ./gallery { Collector, Gallery }

// Every scene uses the same idempotency keys, so one has to begin enough `days_later` for the saved
// keys to have expired. That's counted from March 1.
pub data Release { files: [(Str, [u8])], days_later: Int, is_relay_down: Bool = false }

pub fn Release.play(self, scene: fn()) {
  paths = @files.map(file => Text("data/{file.0}"))
  disk = List.filled_by(paths.size, i => (paths[i][..], @files[i].1))
  play_on(disk, autostart: false, () => {
    if @is_relay_down { set_peer("smtp", :down) }
    start([])
    move_clock(day * @days_later)
    wait(20m)
    scene()
  })
}

pub fn returning(director: TestClient, name: Str) -> Collector {
  Collector { client: signed_in(name), id: id_of(director, name) }
}

// Di isn't signed in, since she may be disabled.
pub fn gallery_of(title: Str) -> Gallery {
  director = signed_in("director")
  (ann, bo, cy) = (returning(director, "ann"), returning(director, "bo"), returning(director, "cy"))
  di = Collector { client: anonymous(), id: id_of(director, "di") }
  cards = director.send(Server.collection.cards())
  card = cards.first_where(it => it.label.title == title) else panic("it isn't there")
  Gallery { director, ann, bo, cy, di, artwork_id: card.id }
}

pub fn statement_for_ann(gallery: Gallery, number: Int) -> Statement {
  gallery.ann.client.send(Server.statements.one(gallery.artwork_id, number))
}
