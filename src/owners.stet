// Creates files and folders that root gives to another account. Each is made under a draft's name,
// and gets its real name only once it has its owner, so no kill leaves one that's root's.
import codec
import file_details { Opened }
import io
import sha256
import unix { Metadata, Process }

pub fn is_root() -> Bool { Process.user() == 0 }

// Writes a whole file, as `io.save` does. A new one gets the owner and group of `like`, and an old
// one keeps its own, even 65534, which `io.save` drops in some containers. Callers take turns.
pub fn save(folder: io.Folder, name: Str, contents: [u8], like: Metadata) {
  draft_name = draft_name_for(name)
  folder.remove(draft_name, durable: false)  // A killed run may have left it.
  draft = folder.create_new(draft_name, replacing: none)
  {
    if folder.exists(name) { copy_access(folder.open(name), draft) } else { give(draft, like) }
    draft.add(contents)
    folder.rename(draft_name, name)
  } catch e {
    folder.remove(draft_name, durable: false)
    fail e
  }
}

// Opens a subfolder. If it's missing, it's made with the owner and group of `like`.
pub fn own_subfolder(parent: io.Folder, name: Str, like: Metadata) -> io.Folder {
  subfolder(parent, name, draft => give(draft, like))
}

// Opens a subfolder. If it's missing, it's made with the parent's owner and group, and whatever the
// umask is, it lets in everyone that the parent does.
pub fn shared_subfolder(parent: io.Folder, name: Str) -> io.Folder {
  subfolder(parent, name, draft => {
    mode = file_details.metadata_of(draft).mode | file_details.metadata_of(parent).mode
    copy_access(parent, draft)
    file_details.set_metadata(draft, mode: mode)
  })
}

// Runs that make the same folder at once share a draft, and so does the one after a killed run.
fn subfolder(parent: io.Folder, name: Str, prepare: fn(io.Folder) fails io.Error) -> io.Folder {
  draft_name = draft_name_for(name)
  if not parent.exists(name) {
    {
      parent.make_folders(draft_name, durable: false)
      draft = parent.subfolder(draft_name)

      // Otherwise another account could have root give it a private folder, by renaming that.
      if not draft.list_names().is_empty() { fail parent.error(draft_name, :not_empty) }
      prepare(draft)
      draft.sync()
      parent.rename_new(draft_name, name, durable: false)
    } catch e {
      if not parent.exists(name) { fail e }  // If it's there, another run got ahead of this one.
    }
  }

  _ = parent.remove_folder_if_empty(draft_name, durable: false)
  parent.sync()
  parent.subfolder(name)
}

// It takes what's open and not a name, which another account could swap for a link.
fn give(draft: any Opened, like: Metadata) {
  file_details.set_metadata(draft, user: like.user, group: like.group)
}

// Gives `successor` the access that `file` has. An account other than root goes on without that if
// `successor` isn't its own, or there's no room for an ACL.
pub fn prepare_to_replace(file: io.File, successor: io.File) {
  if is_root() { return copy_access(file, successor) }
  _ = file_details.copy_permissions(file, successor) catch e {
    if e.reason is not :denied | :full { fail e }
  }
}

// Copies the owner, the group, the mode and any ACL.
fn copy_access(from: any Opened, to: any Opened) {
  _ = file_details.copy_permissions(from, to)  // This doesn't always bring the owner.
  like = file_details.metadata_of(from)
  file_details.set_metadata(to, mode: like.mode & 0o777, user: like.user, group: like.group)
}

// It's a hash, since `name` may be as long as a name can be.
fn draft_name_for(name: Str) -> Text { ".logtrim-draft-{codec.hex(sha256.sha256(name)[..8])}" }
