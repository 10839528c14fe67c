// The folder where tricks are kept, a file for each. Other toys may share it, so nothing about it
// is remembered from one call to the next.
import io
import json
import system
import text_search
import ./trick { Trick }
import ./trick_file

// How long to wait while another toy changes the notebook. The screen is frozen meanwhile.
const patience = 5s

// How much of a file is read to see whether it could be a trick's. It's enough to get past a
// byte-order mark and a few spaces.
const peek_bytes = 16

// There's no folder if none was named, and the user has no data folder either.
pub type Notebook { pub readonly folder: Path? }

// package.stet lets only main choose the folder.
pub fn Notebook.new(take folder: Path?) -> Notebook { Notebook { folder } }

// A kept trick, and the name of its file.
pub data Page { file: Text, trick: Trick }

// The pages are in alphabetical order. `damaged` names the files that aren't pages.
pub data Contents { pages: List<Page> = [], damaged: List<Text> = [] }

pub type Outcome = kept | name_is_taken(Clash)

// What has a trick's name already. Only in the first case may a member agree to replace it.
pub type Clash = replaceable(Page) | namesakes(count: Size) | is_being_opened

// Why the notebook couldn't be used, in words that are short enough for the footer.
pub data Trouble { why: Text }

fn trouble(error: io.Error) -> Trouble {
  Trouble {
    why: match error.reason {
      :not_folder | :exists => "a file is in the way of the notebook's folder"
      :denied => "permission was denied"
      :full => "the disk is full"
      :busy => "the notebook is busy, so try again"
      else => "{error.reason}"
    },
  }
}

// What was found by walking along the path to the notebook's folder.
pub data Destination { path: Path, is_yet_to_be_made: Bool }

// The system says "missing" both of a folder that was never made and of one behind a link that
// leads nowhere. So this goes back along the path, to the first name that's there.
fn Notebook.walk_to_folder(self) -> Destination {
  // It looks above the notebook's folder, so it mustn't open, list or change anything.
  claim never uses files except [io.stat, io.stat_no_follow]
  claim if succeeds {
    @folder is some(folder) and result.path.bytes == folder.bytes
  }

  path = @folder else fail Trouble { why: "no folder was named, and you have no home folder" }
  names = path.display().split('/').map(name => copy name)
  var present = names.size
  while present > 0 and not is_there(system.any_path(names[..present].join("/"))) { present -= 1 }

  // No folder is made just to be left again by "..".
  Destination { path, is_yet_to_be_made: present < names.size and not names[present..].has("..") }
}

// Fails for a link that leads nowhere.
fn is_there(path: Path) -> Bool {
  {
    found = io.stat_no_follow(path) else return false
    if found.kind is :link and io.stat(path) is none {
      fail Trouble { why: "a link to the notebook's folder leads nowhere" }
    }
  } catch io.Error(error) {
    fail trouble(error)
  }

  true
}

pub fn Notebook.contents(self) -> Contents {
  destination = @walk_to_folder()
  if destination.is_yet_to_be_made { return Contents {} }
  contents_of(io.Folder.open_to_read(destination.path)) catch error { fail trouble(error) }
}

// The page as it is now, or none if its file can no longer be opened as a trick of that name.
pub fn Notebook.reread(self, page: Page) -> Page? {
  trick = try (trick_in(io.Folder.open_to_read(@walk_to_folder().path), page.file) catch _ { none })
  if trick.name == page.trick.name { Page { ..page, trick } } else { none }
}

// Whether this very trick is safely there. It's false if that can't be told.
pub fn Notebook.holds(self, trick: Trick) -> Bool {
  folder = io.Folder.open_to_read(@walk_to_folder().path) catch _ { return false }
  is_safe_in(folder, contents_of(folder).pages, trick) catch _ { false }
}

fn is_safe_in(folder: io.Folder, pages: [Page], trick: Trick) -> Bool {
  claim if succeeds { result == pages.any(page => page.trick == trick) }

  if not pages.any(page => page.trick == trick) { return false }
  folder.sync()  // The toy that put it there may have failed, or been stopped, before it did this.
  true
}

fn contents_of(folder: io.Folder) -> Contents {
  var contents = Contents {}
  for file in folder.list_names() {
    // Hidden files include the unfinished saves of toys that are running, or were stopped.
    if file.starts_with(".") { continue }

    found = trick_in(folder, file) catch error {
      // Another toy may just have removed it, but a failing disk can say that too.
      if error.reason is :missing and not folder.list_names().has(file) { continue }
      none
    }

    match found {
      some(trick) => contents.pages.push(Page { file, trick })
      none => contents.damaged.push(file)
    }
  }

  contents.pages.sort_by(page => text_search.fold(page.trick.name))
  contents
}

fn trick_in(folder: io.Folder, file: Str) -> Trick? {
  // A member may name a folder that has their videos in it too, and those needn't be read whole.
  if folder.open(file).read_exact(0, peek_bytes) is some(start)
      and not trick_file.may_begin_with(start) {
    return none
  }

  trick_file.decode(folder.read(file, json.max_size))
}

// Puts the trick in the notebook, unless another has its name. That one is replaced only if it's
// the only one, isn't being opened, and is still just the page that the member has `agreed` to
// replace. The trick that's being opened is known by its name, since its file may have been changed
// or renamed since it was picked.
pub fn Notebook.keep(
  self,
  trick: Trick,
  agreed: Page? = none,
  name_being_opened: Text? = none,
) -> Outcome {
  require trick_file.is_allowed(trick)

  path = @walk_to_folder().path
  keep_in(io.Folder.open_or_create(path), trick, agreed, name_being_opened) catch error {
    fail trouble(error)
  }
}

fn keep_in(folder: io.Folder, trick: Trick, agreed: Page?, name_being_opened: Text?) -> Outcome {
  // The only file that's written over is the one that was agreed, and only if it has just been read
  // and still had that trick.
  claim before io.Folder.save(_, file, _) {
    agreed is some(page)
      and file == page.file
      and page.trick.name == trick.name
      and last contents_of returned found
      and found.pages.has(page)
  }

  // A member knows a trick by its name, so a name that two tricks have can't say which may go.
  claim before io.Folder.save(_, _, _) {
    last contents_of returned found
      and found.pages.count(page => page.trick.name == trick.name) == 1
  }

  claim never uses files except [
    files.read,
    io.Folder.lock,
    io.Folder.sync,
    io.Folder.save,
    io.Folder.save_new,
  ]

  claim before io.Folder.save(_, _, text) { text == trick_file.encode(trick).bytes }
  claim before io.Folder.save_new(_, _, text) { text == trick_file.encode(trick).bytes }
  claim if succeeds and result is :kept {
    io.Folder.save returned _
      or io.Folder.save_new returned _
      or is_safe_in(trick: trick) returned true
  }

  _lock = folder.lock(patience)
  pages = contents_of(folder).pages
  if is_safe_in(folder, pages, trick) { return :kept }

  namesakes = pages.filter(page => page.trick.name == trick.name)
  if namesakes.size > 1 { return :name_is_taken(:namesakes(namesakes.size)) }
  if namesakes.size == 1 and name_being_opened == trick.name {
    return :name_is_taken(:is_being_opened)
  }

  if agreed is some(page) and namesakes.has(page) {
    folder.save(page.file, trick_file.encode(trick))
  } else if namesakes.first() is some(page) {
    return :name_is_taken(:replaceable(page))
  } else {
    folder.save_new(trick_file.new_name(trick, folder.list_names()), trick_file.encode(trick))
  }

  :kept
}

// Removes the page, unless it's no longer just as it was. Returns whether it did.
pub fn Notebook.remove(self, page: Page) -> Bool {
  path = @walk_to_folder().path
  remove_from(io.Folder.open_to_edit(path), page) catch error { fail trouble(error) }
}

fn remove_from(folder: io.Folder, page: Page) -> Bool {
  claim never uses files except [files.read, io.Folder.lock, io.Folder.remove]
  claim before io.Folder.remove(_, file) {
    file == page.file and last contents_of returned found and found.pages.has(page)
  }

  _lock = folder.lock(patience)
  if not contents_of(folder).pages.has(page) { return false }
  folder.remove(page.file)
  true
}
