// Copies a link to the cushion that's on show.
import browser
import widgets/toasts
import ./browsing
import ./workshop

// A test can't make the browser refuse to copy, but it can provide this port.
pub port Copier {
  copy_text(text: Str) within forever -> copied | refused
}

pub data BrowserCopier {}

pub BrowserCopier is Copier {
  fn copy_text(self, text: Str) -> Copier.copy_text {
    if await Clipboard.write(text) { :copied } else { :refused }
  }
}

pub action copy_link_for_a_friend() {
  skip if running

  browsing.put_in_address(workshop.chosen)
  if await Copier.copy_text(window.location.href) is :copied {
    toasts.show("Copied. The link opens this cushion with its message hidden.", kind: :success)
  } else {
    toasts.show("This browser wouldn't copy the link. It's in the address bar.", kind: :warning)
  }
}

pub action copy_link_with_drawing() {
  skip if running

  address = "{window.location.href.cut('#').0}#{workshop.current.code()}"
  if await Copier.copy_text(address) is :copied {
    toasts.show("Copied. The link opens this cushion with your drawing on it.", kind: :success)
  } else {
    @uncopied = address
  }
}

// A link that the browser wouldn't copy, while it's on show to be copied by hand.
pub var uncopied: Text? = none

pub fn put_link_away() { @uncopied = none }
