import system { FakeDisk }
import ./helpers { folder_with }

with Fs, Disk, FileInfo, FileControl = FakeDisk.new()

test "the screen lists the files, and shows no control characters" {
  var app = App.open(folder_with(["a.pdf", "b\x1b[2J"])), session = ui.Session.new((80, 24))
  frame = session.render((edit provider) => with ui.View = edit provider { show(edit app) })
  expect frame.text().contains("a.pdf") and frame.text().contains("b\u{fffd}[2J")
}
