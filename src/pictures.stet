// An artwork's picture, which a director uploads and its owners can see.
import calls
import server/backend { After, Request, Staff, Tx, User }
import server/backend_uploads
import server/backend_uploads { SavedFile }
import server/http
import ./access
import ./state { Picture, State, database }

pub type PictureUpload = calls.Upload<8_000_000>

export mutation set(_: Staff, artwork_id: Text, upload: PictureUpload) -> After<NewPicture, ()> {
  run in background

  After(NewPicture { artwork_id, upload })
}

data NewPicture { artwork_id: Text, upload: PictureUpload }

NewPicture is backend_uploads.Change {
  fn save(self, staff: Staff, edit db: State, edit tx: Tx, file: SavedFile) {
    _ = access.artwork(db, User.of_staff(staff), @artwork_id)
    if not file.is_picture() {
      fail calls.invalid("Choose a JPEG, PNG, WebP or GIF picture.")
    }

    db.pictures.put(@artwork_id, Picture { file, version: tx.new_id() })
  }
}

pub fn send(caller: http.SignedIn<Text>, edit out: http.Stream, request: Request, id: Str) {
  folder = database.upload_folder()
  backend_uploads.send(request, caller, database.state(), folder, edit out, (db, user) => {
    access.picture(db, user, id)?.file else fail calls.not_found()
  })
}
