// What can be taken away from a finished myth.
import browser
import icons { Icon }
import widgets/toasts
import ../game
import ../picture/brush { Brush }
import ../picture/painting { paint }
import ../picture/scene { Scene }
import ../rules/codes { to_code }

pub view Keepsakes() {
  <div
    class="keepsakes"
    role="group"
    aria-label="Keepsakes"
    tabindex="-1"
    autofocus={not game.is_visiting}
  >
    <button class="primary" on.click={await copy_text(link(), "link")}>
      <Icon name={icons.link}/>
      "Copy a link"
    </button>
    <button on.click={await copy_text(game.story.text(), "story")}>
      <Icon name={icons.scroll_text}/>
      "Copy the story"
    </button>
    <button on.click={await save_picture()}>
      <Icon name={icons.image_down}/>"Save the picture"
    </button>
  </div>
}

fn link() -> Text {
  "{window.location.origin}{window.location.pathname}?myth={to_code(game.myth)}"
}

fn copy_text(text: Str, what: Str) {
  if await Clipboard.write(text) {
    toasts.show("The {what} has been copied.", kind: :success)
  } else {
    toasts.show("This browser wouldn't copy the {what}.", kind: :error)
  }
}

// The picture is painted afresh, so that it's large and whole on any screen.
fn save_picture() {
  name = game.story.title.lower_ascii().replace(" ", "-")
  canvas = document.create_element("canvas")
  canvas.width = 2400
  canvas.height = 1600
  if canvas.get_context("2d") is some(pen) {
    paint(Brush(pen), Scene(game.myth, :resting))
    if await canvas.blob("image/png") is some(picture) {
      return Files.download(File([picture], "{name}.png", type: "image/png"))
    }
  }

  toasts.show("This browser wouldn't save the picture.", kind: :error)
}
