import codec
import test_tabs { css }
import server/scenarios
import server/scenarios { anonymous }
import ./helpers/gallery { collector, new_gallery }
import ./main { play }

// A GIF of one pixel.
pub const dot: List<u8> =
  codec.from_base64("R0lGODlhAQABAIAAAAAAAP///yH5BAEAAAAALAAAAAABAAEAAAIBRAA7") else []

pub fn upload_of(bytes: [u8]) -> PictureUpload {
  calls.Upload { client_file_name: "a.gif", client_content_type: "image/gif", bytes }
}

test "only a director sets a picture, and only those who may see the artwork get it"
    with scenarios {
  play(() => {
    gallery = new_gallery()
    (id, director, ann) = (gallery.artwork_id, gallery.director, gallery.ann.client)
    expect ann.send(Server.pictures.set(id, upload_of(dot))) fails e and e.kind is :forbidden
    expect director.send(Server.pictures.set(id, upload_of("<script>"))) fails e
      and e.message == "Choose a JPEG, PNG, WebP or GIF picture."

    director.send(Server.pictures.set(id, upload_of(dot)))
    expect ann.get("/pictures/{id}").bytes() == dot
    expect collector("Eve").client.get("/pictures/{id}").status() == 404
    expect anonymous().get("/pictures/{id}").status() == 401
  })
}

test "a picture that's chosen in the page is hung, and can be enlarged" with scenarios, test_tabs {
  play(() => {
    gallery = new_gallery()
    tab = gallery.screen_of(gallery.director)
    expect tab.is_visible("No picture yet")
    tab.add_file("a.gif", "image/gif", dot)
    tab.type(css("input[type=file]"), "a.gif")
    expect tab.is_visible("Change picture")
    tab.click("Look closer")
    expect (tab.attribute(css(".close-up img"), "src") else "").contains(gallery.artwork_id)
  })
}
