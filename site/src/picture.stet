// An artwork's picture.
import icons
import icons { Icon }
import uploads
import extra/zoomable { Zoomable }
import widgets/dialog
import ../../src/pictures

// The picture, hung on a wall. `version` is none if there isn't one.
pub view Hung(artwork_id: Str, version: Text?, title: Str) {
  <div class="hung">
    if version is some(current) {
      <img src="/pictures/{artwork_id}?version={current}" alt={title} loading="lazy"/>
    } else {
      <div class="bare-frame"><Icon name={icons.image}/><small>"No picture yet"</small></div>
    }
  </div>
}

pub view Enlargeable(artwork_id: Str, version: Text?, title: Str) {
  var is_enlarged = false

  if version is some(current) {
    <button class="plain enlarge" aria-label="Look closer" on.click={@is_enlarged = true}>
      <Hung artwork_id={artwork_id} version={version} title={title}/>
    </button>
    if @is_enlarged {
      <CloseUp title={title} on.close={@is_enlarged = false}>
        <img src="/pictures/{artwork_id}?version={current}" alt={title}/>
      </CloseUp>
    }
  } else {
    <Hung artwork_id={artwork_id} version={version} title={title}/>
  }
}

view CloseUp(title: Str, on.close, children: view()) {
  <dialog.Dialog aria-label={title} class="close-up" on.close={on.close()}>
    <header class="row">
      <h2><i>{title}</i></h2>
      <button class="end" on.click={on.close()}>"Close"</button>
    </header>
    <div><Zoomable label={title} fills={true} wheel_zooms={true}>children()</Zoomable></div>
  </dialog.Dialog>
}

action upload(artwork_id: Text, file: File) {
  overlap if running

  _ = await uploads.send(file, () => await Server.pictures.set(artwork_id, file), group: artwork_id)
}

pub view PictureButton(artwork_id: Text, has_picture: Bool) {
  <uploads.FileButton
    class="small"
    accept="image/png,image/jpeg,image/webp,image/gif"
    multiple={false}
    on.files={for file in value { upload(artwork_id, file) }}
  >
    if has_picture { "Change picture" } else { "Add a picture" }
  </uploads.FileButton>
}
