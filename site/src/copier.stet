// Copying goes through a port, so that a test can refuse it as a browser may.

pub port Copier {
  write(text: Str) within 10m -> copied | refused
}

pub data BrowserClipboard {}

pub BrowserClipboard is Copier {
  fn write(self, text: Str) -> Copier.write {
    if await Clipboard.write(text) { :copied } else { :refused }
  }
}
