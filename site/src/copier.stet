// Copies text to the clipboard.
import browser

// A test's browser never refuses to copy, so a test refuses here.
pub port Copier {
  write(text: Str) within forever -> written | refused
}

pub data BrowserCopier {}

pub BrowserCopier is Copier {
  fn write(self, text: Str) -> Copier.write {
    claim (result is :written) == (Clipboard.write(text) returned true)

    if await Clipboard.write(text) { :written } else { :refused }
  }
}
