// Writes the folder's sheets.html, and tells whether the one that's there is out of date.
import io
import ./app { App }
import ./printout
import ./stamp

fn pages_path(folder: Path) -> Path { "{folder}/sheets.html" }

pub fn print_if_asked(edit app: App, folder: Path) {
  // What's written is the pages of the plan on the screen.
  claim before io.save(_, contents) {
    contents == printout.file(old app.hamlet.value, old app.plan.value, old app.lists.value).bytes
  }

  claim io.save.calls.size == if old app.wants_printout { 1 } else { 0 }

  if not replace(edit app.wants_printout, false) { return }
  path = pages_path(folder)
  io.save(path, printout.file(app.hamlet.value, app.plan.value, app.lists.value)) catch e {
    app.notice = "The sheets weren't written: {e}"
    return
  }

  left = app.plan.work.left_in(app.hamlet.value, app.lists.unassigned)
    .with_noun("dwelling is", "dwellings are")
  app.notice = "Open {path.display()} in a browser to print it. {left} unassigned."
}

type Contents =
  | no_file
  | stamped(Text)  // pages that have this stamp, or would have if they were written today
  | other          // anything else, which had no stamp and wasn't the plan's pages
  | unreadable

// What the file held when it was last read. It's read again only once its `stat` has changed.
pub type PagesFile { stat: io.Stat?, contents: Contents }

pub fn PagesFile.new() -> PagesFile { PagesFile { stat: none, contents: :no_file } }

// This asks the folder, since a write that fails may still have replaced the pages, and the crew
// leader may move them.
pub fn PagesFile.check_if_out_of_date(edit self, app: App, folder: Path) -> Bool {
  @refresh(app, pages_path(folder))
  match @contents {
    :no_file => false
    :stamped(found) => found != app.stamp
    :other | :unreadable => true
  }
}

// If the folder gives no answer, the last one stands.
fn PagesFile.refresh(edit self, app: App, path: Path) {
  stat = io.stat(path) catch _ { return }
  if stat?.kind != :file {
    @contents = :no_file
  } else if stat != @stat {
    @contents = read_contents(app, path)
  }

  @stat = stat
}

fn read_contents(app: App, path: Path) -> Contents {
  bytes = io.read(path) catch _ { return :unreadable }
  if stamp.find(bytes) is some(found) { return :stamped(found) }

  // Pages from before there were stamps can only be told by what they say.
  present = printout.pages(app.hamlet.value, app.plan.value, app.lists.value).text()
  if bytes == present.bytes { :stamped(app.stamp) } else { :other }
}
