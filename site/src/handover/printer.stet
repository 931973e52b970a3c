// The browser's print dialog. No test can see that, so it's behind a port, whose calls a test can.
pub port Printer {
  open_dialog()
}

pub data BrowserPrinter {}

pub BrowserPrinter is Printer {
  fn open_dialog(self) {
    claim Window.print.calls.size == 1

    Window.print()
  }
}
